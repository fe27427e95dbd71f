A ABANDON ABANDONS ABATE ABATED ABATES ABATING ABBEY ABBEYS ABET ABETS ABIDE ABIDES ABIDING ABILITY
ABLAZE ABLE ABLER ABLEST ABLY ABOARD ABODE ABODES ABOUND ABOUNDS ABOUT ABOVE ABROAD ABRUPT ABSENCE
ABSENCES ABSENT ABSENTS ABSOLUTE ABSORB ABSORBS ABSTRACT ABSURD ABUSE ABUSED ABUSES ABUSING ABUT
ABUTS ABYSS ABYSSES ACADEMY ACCENT ACCENTS ACCEPT ACCEPTS ACCESS ACCESSES ACCIDENT ACCORD ACCORDS
ACCOUNT ACCOUNTS ACCURATE ACCUSE ACCUSED ACCUSES ACE ACED ACES ACHE ACHED ACHES ACHIEVE ACHIEVES
ACHING ACHY ACID ACIDS ACING ACME ACMES ACNE ACORN ACORNS ACQUIRE ACQUIRES ACRE ACRES ACRID ACROBAT
ACROBATS ACROSS ACT ACTED ACTING ACTION ACTIONS ACTIVE ACTIVES ACTOR ACTORS ACTRESS ACTS ACTUAL
ACTUALLY ACUTE ACUTES AD ADAGE ADAGES ADAPT ADAPTED ADAPTS ADD ADDED ADDER ADDERS ADDING ADDITION
ADDRESS ADDS ADEPT ADEPTS ADHERE ADHERED ADHERES ADJUST ADJUSTS ADMIRAL ADMIRALS ADMIRE ADMIRED
ADMIRES ADMIT ADMITS ADO ADOBE ADOBES ADOPT ADOPTED ADOPTS ADORE ADORED ADORES ADORING ADORN ADORNED
ADORNS ADRIFT ADS ADULT ADULTS ADVANCE ADVANCES ADVENT ADVENTS ADVERB ADVERBS ADVERSE ADVICE ADVISE
ADVISED ADVISES AERIAL AERIALS AFAR AFFAIR AFFAIRS AFFECT AFFECTS AFFIRM AFFIRMS AFFORD AFFORDS
AFIELD AFLAME AFLOAT AFOOT AFRAID AFT AFTER AFTERS AGAIN AGAINST AGE AGED AGENCIES AGENCY AGENDA
AGENDAS AGENT AGENTS AGES AGILE AGING AGLOW AGO AGONIES AGONY AGREE AGREED AGREES AH AHA AHEAD AHEM
AHOY AID AIDE AIDED AIDES AIDING AIDS AIL AILED AILING AILS AIM AIMED AIMING AIMS AIR AIRBORNE
AIRCRAFT AIRED AIRIER AIRIEST AIRING AIRLINE AIRLINES AIRPLANE AIRPORT AIRPORTS AIRS AIRSHIP
AIRSHIPS AIRWAY AIRWAYS AIRY AISLE AISLES AJAR AKIN ALARM ALARMED ALARMS ALAS ALBUM ALBUMS ALCHEMY
ALCOHOL ALCOHOLS ALCOVE ALCOVES ALDER ALDERS ALE ALERT ALERTED ALERTS ALES ALGA ALGAE ALGEBRA
ALGEBRAS ALIAS ALIASED ALIASES ALIBI ALIBIED ALIBIS ALIEN ALIENED ALIENS ALIGHT ALIGHTS ALIGN
ALIGNED ALIGNS ALIKE ALIVE ALL ALLEGE ALLEGED ALLEGES ALLERGY ALLEY ALLEYS ALLIED ALLIES ALLOT
ALLOTS ALLOW ALLOWED ALLOWS ALLOY ALLOYED ALLOYS ALLURE ALLURED ALLURES ALLY ALLYING ALMOND ALMONDS
ALMOST ALMS ALOE ALOES ALOFT ALONE ALONG ALOOF ALOUD ALP ALPHA ALPHABET ALPHAS ALPINE ALPINES ALPS
ALREADY ALSO ALTAR ALTARS ALTER ALTERED ALTERS ALTHOUGH ALTITUDE ALTO ALTOS ALWAYS AM AMASS AMASSED
AMASSES AMATEUR AMATEURS AMAZE AMAZED AMAZES AMAZING AMAZON AMAZONS AMBER AMBIENT AMBITION AMBLE
AMBLED AMBLES AMBLING AMBUSH AMBUSHES AMEN AMEND AMENDED AMENDS AMID AMISS AMMO AMOK AMONG AMOUNT
AMOUNTS AMP AMPLE AMPLIFY AMPS AMULET AMULETS AMUSE AMUSED AMUSES AMUSING AN ANALYST ANALYSTS
ANATOMY ANCHOR ANCHORS ANCIENT ANCIENTS AND ANEW ANGEL ANGELS ANGER ANGERED ANGERS ANGLE ANGLED
ANGLER ANGLERS ANGLES ANGLING ANGRIER ANGRY ANGUISH ANIMAL ANIMALS ANIMATE ANIMATES ANKLE ANKLES
ANNEX ANNEXED ANNEXES ANNOY ANNOYED ANNOYS ANNUAL ANNUALS ANOINT ANOINTS ANOTHER ANSWER ANSWERS ANT
ANTE ANTED ANTENNA ANTENNAS ANTES ANTHEM ANTHEMS ANTI ANTIC ANTICS ANTIQUE ANTIQUES ANTIS ANTLER
ANTLERS ANTS ANVIL ANVILS ANXIETY ANXIOUS ANY ANYBODY ANYHOW ANYMORE ANYONE ANYTHING ANYWAY ANYWAYS
ANYWHERE APART APATHY APE APED APES APEX APEXES APING APOLOGY APP APPAREL APPARELS APPEAL APPEALS
APPEAR APPEARS APPLAUD APPLAUDS APPLAUSE APPLE APPLES APPLIED APPLIES APPLY APPOINT APPOINTS
APPROACH APPROVE APPROVES APPS APRICOT APRICOTS APRIL APRON APRONS APT AQUA AQUARIUM AQUAS AQUATIC
AQUATICS ARBOR ARBORS ARC ARCADE ARCADES ARCANE ARCED ARCH ARCHED ARCHER ARCHERS ARCHES ARCHING
ARCHIVE ARCHIVES ARCHWAY ARCHWAYS ARCING ARCS ARCTIC ARCTICS ARDENT ARE AREA AREAS ARENA ARENAS ARES
ARGUE ARGUED ARGUES ARGUING ARGUMENT ARIA ARIAS ARID ARISE ARISES ARISING ARK ARKS ARM ARMADA
ARMADAS ARMED ARMFUL ARMFULS ARMIES ARMING ARMOR ARMORED ARMORS ARMPIT ARMPITS ARMS ARMY AROMA
AROMAS AROSE AROUND AROUSE AROUSED AROUSES ARRANGE ARRANGES ARRAY ARRAYED ARRAYS ARREST ARRESTS
ARRIVAL ARRIVALS ARRIVE ARRIVED ARRIVES ARROW ARROWS ARSON ART ARTERIES ARTERY ARTFUL ARTICLE
ARTICLES ARTISAN ARTISANS ARTIST ARTISTS ARTS ARTWORK ARTWORKS ARTY AS ASCEND ASCENDS ASCENT ASCENTS
ASH ASHAMED ASHED ASHEN ASHES ASHING ASHORE ASHY ASIDE ASIDES ASK ASKED ASKING ASKS ASLEEP ASP
ASPECT ASPECTS ASPEN ASPENS ASPHALT ASPHALTS ASPIRE ASPIRED ASPIRES ASPS ASSEMBLE ASSENT ASSENTS
ASSERT ASSERTS ASSESS ASSESSES ASSET ASSETS ASSIGN ASSIGNS ASSIST ASSISTS ASSUME ASSUMED ASSUMES
ASSURE ASSURED ASSURES ASTER ASTERN ASTERS ASTHMA ASTRAL ASTRAY ASTUTE AT ATE ATHLETE ATHLETES ATLAS
ATLASES ATOLL ATOLLS ATOM ATOMS ATONE ATONED ATONES ATONING ATOP ATTACH ATTACHES ATTACK ATTACKS
ATTAIN ATTAINS ATTEMPT ATTEMPTS ATTEND ATTENDS ATTEST ATTESTS ATTIC ATTICS ATTIRE ATTIRED ATTIRES
ATTITUDE ATTRACT ATTRACTS AUBURN AUCTION AUCTIONS AUDIENCE AUDIO AUDIOS AUDIT AUDITED AUDITS AUGUST
AUK
AUKS AUNT AUNTIE AUNTS AURA AURAS AURORA AURORAS AUTHOR AUTHORS AUTO AUTOS AUTUMN AUTUMNAL AUTUMNS
AVAIL
AVAILED AVAILS AVATAR AVATARS AVENGE AVENGED AVENGES AVENUE AVENUES AVERAGE AVERAGES AVERT AVERTED
AVERTS AVIAN AVIARIES AVIARY AVIATOR AVIATORS AVID AVOCADO AVOCADOS AVOCET AVOID AVOIDED AVOIDS AVOW
AVOWED AVOWING AVOWS AWAIT AWAITED AWAITS AWAKE AWAKEN AWAKENS AWAKES AWAKING AWARD AWARDED AWARDS
AWARE AWASH AWAY AWE AWED AWES AWESOME AWFUL AWHILE AWING AWKWARD AWL AWLS AWNING AWNINGS AWOKE AWRY
AX AXE AXED AXES AXING AXIS AXLE AXLES AYE AYES
BAA BAAED BAAING BAAS BABBLE BABBLED BABBLES BABE BABES BABIED BABIES BABOON BABOONS BABY BABYING
BACHELOR BACK BACKED BACKING BACKPACK BACKS BACKUP BACKUPS BACKYARD BACON BAD BADE BADGE BADGER
BADGERS BADGES BADLY BAFFLE BAFFLED BAFFLES BAG BAGEL BAGELS BAGGAGE BAGGED BAGGIES BAGGING BAGGY
BAGS BAIL BAILED BAILING BAILS BAIT BAITED BAITING BAITS BAKE BAKED BAKER BAKERIES BAKERS BAKERY
BAKES BAKING BALANCE BALANCES BALCONY BALD BALDED BALDER BALDEST BALDING BALDS BALE BALED BALES
BALING BALK BALKED BALKING BALKS BALL BALLAD BALLADS BALLED BALLET BALLETS BALLING BALLOON BALLOONS
BALLOT BALLOTS BALLS BALM BALMS BALMY BAMBOO BAMBOOS BAN BANAL BANANA BANANAS BAND BANDAGE BANDAGES
BANDED BANDING BANDIT BANDITS BANDS BANE BANES BANG BANGED BANGER BANGING BANGS BANISH BANISHES
BANJO BANJOS BANK BANKED BANKER BANKERS BANKING BANKS BANNED BANNER BANNERS BANNING BANQUET BANQUETS
BANS BANTER BANTERS BAR BARB BARBED BARBER BARBERS BARBING BARBS BARD BARDS BARE BARED BARELY BARER
BARES BAREST BARGAIN BARGAINS BARGE BARGED BARGES BARGING BARING BARK BARKED BARKER BARKERS BARKING
BARKS BARLEY BARN BARNS BARON BARONS BARRED BARREL BARRELS BARREN BARRENS BARRIER BARRIERS BARRING
BARS BARTER BARTERS BASALT BASE BASEBALL BASED BASEMENT BASES BASH BASHED BASHES BASHFUL BASHING
BASIC BASICS BASIL BASIN BASING BASINS BASIS BASK BASKED BASKET BASKETS BASKING BASKS BASS BASSES
BASTE BASTED BASTES BASTING BAT BATCH BATCHED BATCHES BATH BATHE BATHED BATHER BATHERS BATHES
BATHING BATHROOM BATHS BATHTUB BATHTUBS BATON BATONS BATS BATTED BATTER BATTERS BATTERY BATTING
BATTLE BATTLED BATTLES BAUBLE BAUBLES BAWL BAWLED BAWLING BAWLS BAY BAYED BAYING BAYOU BAYOUS BAYS
BAZAAR BAZAARS BE BEACH BEACHED BEACHES BEACON BEACONS BEAD BEADED BEADING BEADS BEADY BEAGLE
BEAGLES BEAK BEAKED BEAKER BEAKERS BEAKS BEAM BEAMED BEAMING BEAMS BEAN BEANED BEANING BEANS BEAR
BEARD BEARDED BEARDS BEARER BEARERS BEARING BEARINGS BEARS BEAST BEASTS BEAT BEATEN BEATING BEATS
BEAU BEAUS BEAUTIES BEAUTY BEAVER BEAVERS BECAME BECAUSE BECK BECKON BECKONS BECKS BECOME BECOMES
BED BEDDED BEDDING BEDROOM BEDROOMS BEDS BEDSIDE BEDSIDES BEDTIME BEDTIMES BEE BEECH BEECHES BEEF
BEEFED BEEFING BEEFS BEEHIVE BEEHIVES BEEN BEEP BEEPED BEEPER BEEPERS BEEPING BEEPS BEER BEERS BEES
BEET BEETLE BEETLED BEETLES BEETS BEFORE BEG BEGAN BEGGAR BEGGARS BEGGED BEGGING BEGIN BEGINNER
BEGINS BEGS BEGUN BEHALF BEHAVE BEHAVED BEHAVES BEHIND BEHINDS BEHOLD BEHOLDS BEIGE BEING BEINGS
BELFRIES BELFRY BELIEF BELIEFS BELIEVE BELIEVES BELL BELLED BELLIED BELLIES BELLING BELLOW BELLOWS
BELLS BELLY BELONG BELONGS BELOVED BELOVEDS BELOW BELT BELTED BELTING BELTS BEMOAN BEMOANS BENCH
BENCHED BENCHES BEND BENDER BENDERS BENDING BENDS BENEATH BENEFIT BENEFITS BENIGN BENT BENTS BERATE
BERATED BERATES BERET BERETS BERG BERGS BERRIED BERRIES BERRY BERTH BERTHED BERTHS BESET BESETS
BESIDE BESIDES BEST BESTED BESTING BESTOW BESTOWS BESTS BET BETA BETAS BETRAY BETRAYS BETS BETTER
BETTERS BETTING BETWEEN BEVIES BEVY BEWARE BEWARED BEWARES BEYOND BIAS BIASED BIASES BIASING BIB
BIBS BICKER BICKERS BICYCLE BICYCLES BID BIDDER BIDDERS BIDDING BIDE BIDES BIDING BIDS BIER BIERS
BIG BIGGER BIGGEST BIKE BIKED BIKER BIKERS BIKES BIKING BIKINI BIKINIS BILE BILL BILLED BILLING
BILLION BILLIONS BILLOW BILLOWS BILLS BIN BINARIES BINARY BIND BINDER BINDERS BINDING BINDS BINGO
BINNED BINNING BINS BIOLOGY BIRCH BIRCHED BIRCHES BIRD BIRDED BIRDER BIRDERS BIRDIE BIRDIED BIRDIES
BIRDING BIRDS BIRDSONG BIRTH BIRTHDAY BIRTHED BIRTHS BISCUIT BISCUITS BISHOP BISHOPS BISON BISTRO
BISTROS BIT BITE BITES BITING BITS BITTEN BITTER BITTERN BITTERNS BITTERS BIZARRE BLAB BLABBED BLABS
BLACK BLACKED BLACKOUT BLACKS BLADE BLADED BLADES BLAME BLAMED BLAMES BLAMING BLAND BLANK BLANKED
BLANKET BLANKETS BLANKS BLARE BLARED BLARES BLARING BLAST BLASTED BLASTS BLAZE BLAZED BLAZER BLAZERS
BLAZES BLAZING BLEACH BLEACHES BLEAK BLEAT BLEATED BLEATS BLED BLEED BLEEDS BLEMISH BLEND BLENDED
BLENDER BLENDERS BLENDS BLESS BLESSED BLESSES BLEW BLIGHT BLIGHTS BLIMP BLIMPS BLIND BLINDED BLINDS
BLINK BLINKED BLINKS BLIP BLIPS BLISS BLISTER BLISTERS BLITHE BLITZ BLITZED BLITZES BLIZZARD BLOAT
BLOATED BLOATS BLOB BLOBBED BLOBS BLOC BLOCK BLOCKED BLOCKS BLOCS BLOG BLOGGED BLOGS BLOKE BLOKES
BLOND BLONDE BLONDES BLONDS BLOOD BLOODED BLOODIES BLOODS BLOODY BLOOM BLOOMED BLOOMS BLOSSOM
BLOSSOMS BLOT BLOTS BLOTTED BLOUSE BLOUSED BLOUSES BLOW BLOWER BLOWERS BLOWING BLOWN BLOWS BLUE
BLUEBELL BLUEBIRD BLUED BLUER BLUES BLUEST BLUFF BLUFFED BLUFFS BLUING BLUNDER BLUNDERS BLUNT
BLUNTED BLUNTS BLUR BLURRED BLURRY BLURS BLURT BLURTED BLURTS BLUSH BLUSHED BLUSHES BLUSTER BLUSTERS
BOA BOAR BOARD BOARDED BOARDS BOARS BOAS BOAST BOASTED BOASTS BOAT BOATED BOATER BOATERS BOATING
BOATS BOB BOBBED BOBBING BOBCAT BOBCATS BOBS BODE BODED BODES BODIED BODIES BODILY BODING BODY BOG
BOGGED BOGGING BOGS BOIL BOILED BOILER BOILERS BOILING BOILS BOLD BOLDER BOLDEST BOLDLY BOLSTER
BOLSTERS BOLT BOLTED BOLTING BOLTS BOMB BOMBED BOMBER BOMBERS BOMBING BOMBS BOND BONDED BONDING
BONDS BONE BONES BONFIRE BONFIRES BONING BONNET BONNETS BONUS BONUSES BONY BOO BOOED BOOING BOOK
BOOKCASE BOOKED BOOKING BOOKLET BOOKLETS BOOKS BOOM BOOMED BOOMING BOOMS BOON BOONS BOOR BOORS BOOS
BOOST BOOSTED BOOSTER BOOSTERS BOOSTS BOOT BOOTED BOOTH BOOTHS BOOTING BOOTS BOP BOPPED BOPPING BOPS
BORDER BORDERS BORE BORED BOREDOM BORES BORING BORN BORNE BORROW BORROWS BOSS BOSSED BOSSES BOSSING
BOSSY BOT BOTANY BOTH BOTHER BOTHERS BOTS BOTTLE BOTTLED BOTTLES BOTTOM BOTTOMS BOUGH BOUGHS BOUGHT
BOULDER BOULDERS BOUNCE BOUNCED BOUNCES BOUNCY BOUND BOUNDARY BOUNDED BOUNDS BOUNTIES BOUNTY BOUQUET
BOUQUETS BOUT BOUTS BOW BOWED BOWEL BOWELS BOWING BOWL BOWLED BOWLER BOWLERS BOWLING BOWLS BOWS BOX
BOXED BOXER BOXERS BOXES BOXING BOXY BOY BOYS BRACE BRACED BRACELET BRACES BRACING BRACKET BRACKETS
BRAE BRAES BRAG BRAGGED BRAGS BRAID BRAIDED BRAIDS BRAIN BRAINED BRAINS BRAISE BRAISED BRAISES BRAKE
BRAKED BRAKES BRAKING BRAMBLE BRAMBLES BRAN BRANCH BRANCHES BRAND BRANDED BRANDIES BRANDS BRANDY
BRASH BRASS BRASSES BRAT BRATS BRAVE BRAVED BRAVER BRAVERY BRAVES BRAVEST BRAVING BRAVO BRAVOS BRAWL
BRAWLED BRAWLS BRAWN BRAY BRAYED BRAYING BRAYS BRAZEN BRAZENS BREACH BREACHES BREAD BREADED BREADS
BREADTH BREADTHS BREAK BREAKER BREAKERS BREAKS BREAST BREASTS BREATH BREATHE BREATHES BREATHS BRED
BREED BREEDS BREEZE BREEZED BREEZES BREEZY BREW BREWED BREWER BREWERS BREWERY BREWING BREWS BRIAR
BRIBE BRIBED BRIBES BRIBING BRICK BRICKED BRICKS BRIDAL BRIDALS BRIDE BRIDES BRIDGE BRIDGED BRIDGES
BRIDLE BRIDLED BRIDLES BRIE BRIEF BRIEFED BRIEFER BRIEFLY BRIEFS BRIG BRIGADE BRIGADES BRIGHT
BRIGHTEN BRIGHTS BRIGS BRIM BRIMMED BRIMS BRINE BRING BRINGS BRINK BRINKS BRISK BRISKED BRISKS
BRISTLE BRISTLES BRITTLE BROAD BROADEN BROADENS BROADER BROADS BROCCOLI BROIL BROILED BROILS BROKE
BROKEN BROKER BROKERS BRONZE BRONZED BRONZES BROOCH BROOCHES BROOD BROODED BROODS BROOK BROOKED
BROOKS BROOM BROOMS BROTH BROTHER BROTHERS BROTHS BROUGHT BROW BROWN BROWNED BROWNIE BROWNIES BROWNS
BROWS BROWSE BROWSED BROWSER BROWSERS BROWSES BRUISE BRUISED BRUISES BRUNCH BRUNCHES BRUNT BRUSH
BRUSHED BRUSHES BRUTAL BRUTE BRUTES BUBBLE BUBBLED BUBBLES BUBBLY BUCK BUCKED BUCKET BUCKETS BUCKING
BUCKLE BUCKLED BUCKLES BUCKS BUD BUDDED BUDDIES BUDDING BUDDY BUDGE BUDGED BUDGES BUDGET BUDGETS
BUDGING BUDS BUFF BUFFALO BUFFED BUFFER BUFFERS BUFFET BUFFETS BUFFING BUFFS BUG BUGGED BUGGIES
BUGGING BUGGY BUGLE BUGLED BUGLES BUGLING BUGS BUILD BUILDER BUILDERS BUILDING BUILDS BUILT BULB
BULBS BULGE BULGED BULGES BULGING BULK BULKED BULKING BULKS BULKY BULL BULLDOG BULLDOGS BULLED
BULLET BULLETS BULLIED BULLIES BULLING BULLS BULLY BUM BUMMED BUMMING BUMP BUMPED BUMPER BUMPERS
BUMPING BUMPS BUMPY BUMS BUN BUNCH BUNCHED BUNCHES BUNDLE BUNDLED BUNDLES BUNGLE BUNGLED BUNGLES
BUNK BUNKED BUNKER BUNKERS BUNKING BUNKS BUNNIES BUNNY BUNS BUNT BUNTED BUNTING BUNTINGS BUNTS BUOY
BUOYANT BUOYED BUOYING BUOYS BURDEN BURDENS BUREAU BUREAUS BURGER BURGERS BURGLAR BURGLARS BURIAL
BURIALS BURIED BURIES BURLY BURN BURNED BURNER BURNERS BURNING BURNS BURNT BURP BURPED BURPING BURPS
BURR BURRED BURRING BURROW BURROWS BURRS BURST BURSTS BURY BURYING BUS BUSES BUSH BUSHED BUSHEL
BUSHELS BUSHES BUSHING BUSHY BUSIED BUSIER BUSIES BUSIEST BUSINESS BUSK BUSKED BUSKING BUSKS BUST
BUSTED BUSTING BUSTLE BUSTLED BUSTLES BUSTS BUSY BUSYING BUT BUTCHER BUTCHERS BUTLER BUTLERS BUTS
BUTT BUTTED BUTTER BUTTERS BUTTING BUTTON BUTTONS BUTTS BUY BUYER BUYERS BUYING BUYS BUZZ BUZZARD
BUZZARDS BUZZED BUZZER BUZZERS BUZZES BUZZING BY BYE BYES BYGONE BYGONES BYPASS BYPASSES BYTE BYTES
CAB CABBAGE CABBAGES CABBED CABBING CABIN CABINET CABINETS CABINS CABLE CABLED CABLES CABLING CABS
CACHE CACHED CACHES CACHING CACKLE CACKLED CACKLES CACTUS CAD CADET CADETS CADS CAFE CAFES CAGE
CAGED CAGES CAGING CAIRN CAIRNS CAKE CAKED CAKES CAKING CALCIUM CALENDAR CALF CALL CALLED CALLER
CALLERS CALLING CALLOW CALLS CALM CALMED CALMER CALMEST CALMING CALMLY CALMS CALORIE CALORIES CAM
CAME CAMEL CAMELS CAMEO CAMEOS CAMERA CAMERAS CAMP CAMPAIGN CAMPED CAMPER CAMPERS CAMPFIRE CAMPING
CAMPS CAMPUS CAMPUSES CAMS CAN CANAL CANALS CANARIES CANARY CANCEL CANCELS CANDID CANDIED CANDIES
CANDLE CANDLED CANDLES CANDY CANE CANED CANES CANINE CANINES CANING CANNED CANNING CANNON CANNONS
CANNOT CANOE CANOED CANOES CANON CANONS CANOPIES CANOPY CANS CANTER CANTERS CANVAS CANVASES CANYON
CANYONS CAP CAPABLE CAPE CAPED CAPER CAPERED CAPERS CAPES CAPITAL CAPITALS CAPPED CAPPING CAPS
CAPSULE CAPSULES CAPTAIN CAPTAINS CAPTION CAPTIONS CAPTIVE CAPTIVES CAPTURE CAPTURES CAR CARAMEL
CARAMELS CARAT CARATS CARAVAN CARAVANS CARBON CARBONS CARD CARDED CARDINAL CARDING CARDS CARE CARED
CAREER CAREERS CAREFUL CARELESS CARER CARERS CARES CARESS CARESSES CARGO CARGOES CARIBOU CARIBOUS
CARING CARNIVAL CAROL CAROLED CAROLS CARP CARPED CARPET CARPETS CARPING CARPS CARRIAGE CARRIED
CARRIER CARRIERS CARRIES CARROT CARROTS CARRY CARS CART CARTED CARTEL CARTELS CARTING CARTON CARTONS
CARTOON CARTOONS CARTS CARVE CARVED CARVER CARVERS CARVES CARVING CASCADE CASCADES CASE CASED CASES
CASH CASHED CASHES CASHEW CASHEWS CASHIER CASHIERS CASHING CASING CASINO CASINOS CASK CASKET CASKETS
CASKS CAST CASTE CASTES CASTING CASTLE CASTLED CASTLES CASTS CASUAL CASUALS CAT CATALOG CATALOGS
CATCH CATCHES CATEGORY CATER CATERED CATERS CATS CATTED CATTING CATTLE CAUGHT CAUSE CAUSED CAUSES
CAUSING CAUTION CAUTIONS CAUTIOUS CAVE CAVED CAVERN CAVERNS CAVES CAVIAR CAVING CAVITIES CAVITY CAW
CAWED CAWING CAWS CEASE CEASED CEASES CEASING CEDAR CEDARS CEDE CEDED CEDES CEDING CEILING CEILINGS
CELERY CELL CELLAR CELLARS CELLED CELLO CELLOS CELLS CEMENT CEMENTS CENSOR CENSORS CENSUS CENSUSES
CENT CENTER CENTERS CENTRAL CENTRALS CENTS CENTURY CERAMIC CERAMICS CEREAL CEREALS CEREMONY CERTAIN
CHAFE CHAFED CHAFES CHAFING CHAIN CHAINED CHAINS CHAIR CHAIRED CHAIRS CHALET CHALETS CHALK CHALKED
CHALKS CHAMBER CHAMBERS CHAMP CHAMPED CHAMPION CHAMPS CHANCE CHANCED CHANCES CHANGE CHANGED CHANGES
CHANNEL CHANNELS CHANT CHANTED CHANTS CHAOS CHAP CHAPEL CHAPELS CHAPPED CHAPS CHAPTER CHAPTERS CHAR
CHARGE CHARGED CHARGES CHARIOT CHARIOTS CHARITY CHARM CHARMED CHARMS CHARRED CHARS CHART CHARTED
CHARTER CHARTERS CHARTS CHASE CHASED CHASER CHASERS CHASES CHASING CHASM CHASMS CHASTE CHAT CHATS
CHATTED CHATTER CHATTERS CHATTY CHEAP CHEAPER CHEAT CHEATED CHEATS CHECK CHECKED CHECKS CHEDDAR
CHEEK CHEEKED CHEEKS CHEEKY CHEEP CHEEPED CHEEPS CHEER CHEERED CHEERFUL CHEERS CHEERY CHEESE CHEESED
CHEESES CHEETAH CHEETAHS CHEF CHEFS CHEMICAL CHEMIST CHEMISTS CHERISH CHERRIES CHERRY CHERUB CHERUBS
CHESS CHEST CHESTED CHESTNUT CHESTS CHEW CHEWED CHEWING CHEWS CHIC CHICK CHICKEN CHICKENS CHICKS
CHIDE CHIDED CHIDES CHIDING CHIEF CHIEFS CHILD CHILDREN CHILI CHILL CHILLED CHILLS CHILLY CHIME
CHIMED CHIMES CHIMING CHIMNEY CHIMNEYS CHIMP CHIMPS CHIN CHINA CHINNED CHINS CHIP CHIPMUNK CHIPPED
CHIPS CHIRP CHIRPED CHIRPS CHISEL CHISELS CHIVE CHIVES CHOICE CHOICES CHOIR CHOIRS CHOKE CHOKED
CHOKES CHOKING CHOOSE CHOOSES CHOP CHOPPED CHOPPY CHOPS CHORAL CHORALS CHORD CHORDS CHORE CHORES
CHORUS CHORUSES CHOSE CHOSEN CHOW CHOWED CHOWING CHOWS CHROME CHROMED CHROMES CHUCK CHUCKED CHUCKLE
CHUCKLES CHUCKS CHUG CHUGGED CHUGS CHUM CHUMMED CHUMS CHUNK CHUNKED CHUNKS CHUNKY CHURCH CHURCHES
CHURN CHURNED CHURNS CHUTE CHUTES CICADA CICADAS CIDER CIDERS CIGAR CIGARS CINCH CINCHED CINCHES
CINDER CINDERS CINEMA CINEMAS CINNAMON CIPHER CIPHERS CIRCLE CIRCLED CIRCLES CIRCUIT CIRCUITS
CIRCULAR CIRCUS CIRCUSES CITADEL CITADELS CITE CITED CITES CITIES CITING CITIZEN CITIZENS CITRUS
CITRUSES CITY CIVIC CIVICS CIVIL CLAD CLAIM CLAIMED CLAIMS CLAM CLAMMED CLAMMY CLAMOR CLAMORS CLAMP
CLAMPED CLAMPS CLAMS CLAN CLANG CLANGED CLANGS CLANK CLANKED CLANKS CLANS CLAP CLAPPED CLAPS CLARIFY
CLARITY CLASH CLASHED CLASHES CLASP CLASPED CLASPS CLASS CLASSED CLASSES CLASSIC CLASSICS CLASSY
CLATTER CLATTERS CLAUSE CLAUSES CLAW CLAWED CLAWING CLAWS CLAY CLEAN CLEANED CLEANER CLEANERS CLEANS
CLEANSE CLEANSES CLEAR CLEARED CLEARER CLEARING CLEARLY CLEARS CLEAT CLEATS CLEAVE CLEAVED CLEAVES
CLEF CLEFS CLEFT CLEFTS CLENCH CLENCHES CLERGIES CLERGY CLERK CLERKED CLERKS CLEVER CLICK CLICKED
CLICKS CLIENT CLIENTS CLIFF CLIFFS CLIMATE CLIMATES CLIMAX CLIMAXES CLIMB CLIMBED CLIMBER CLIMBERS
CLIMBING CLIMBS CLINCH CLINCHES CLING CLINGS CLINIC CLINICS CLINK CLINKED CLINKS CLIP CLIPPED
CLIPPER CLIPPERS CLIPS CLOAK CLOAKED CLOAKS CLOCK CLOCKED CLOCKS CLOD CLODS CLOG CLOGGED CLOGS CLONE
CLONED CLONES CLONING CLOSE CLOSED CLOSELY CLOSER CLOSES CLOSEST CLOSET CLOSETS CLOSING CLOSURE
CLOSURES CLOT CLOTH CLOTHE CLOTHED CLOTHES CLOTHING CLOTHS CLOTS CLOTTED CLOUD CLOUDED CLOUDS CLOUDY
CLOUT CLOUTED CLOUTS CLOVE CLOVER CLOVERS CLOVES CLOWN CLOWNED CLOWNS CLUB CLUBBED CLUBS CLUCK
CLUCKED CLUCKS CLUE CLUED CLUES CLUING CLUMP CLUMPED CLUMPS CLUMSY CLUNG CLUSTER CLUSTERS CLUTCH
CLUTCHES CLUTTER CLUTTERS COACH COACHED COACHES COAL COALED COALING COALS COARSE COAST COASTAL
COASTED COASTER COASTERS COASTS COAT COATED COATING COATS COAX COAXED COAXES COAXING COB COBALT
COBBLE COBBLED COBBLES COBRA COBRAS COBS COBWEB COBWEBS COCOA COCOAS COCONUT COCONUTS COCOON COCOONS
COD CODA CODAS CODDED CODDING CODE CODED CODES CODING CODS COFFEE COFFEES COFFIN COFFINS COG COGS
COIL COILED COILING COILS COIN COINED COINING COINS COLA COLAS COLD COLDER COLDEST COLDS COLLAGE
COLLAGES COLLAR COLLARS COLLECT COLLECTS COLLEGE COLLEGES COLLIDE COLLIDES COLLIE COLLIES COLON
COLONIES COLONS COLONY COLOR COLORED COLORFUL COLORS COLT COLTS COLUMN COLUMNS COMA COMAS COMB
COMBAT COMBATS COMBED COMBINE COMBINES COMBING COMBS COME COMEDIES COMEDY COMELY COMES COMET COMETS
COMFORT COMFORTS COMIC COMICAL COMICS COMING COMMA COMMAND COMMANDS COMMAS COMMENT COMMENTS COMMIT
COMMITS COMMON COMMONS COMMUTE COMMUTES COMPACT COMPACTS COMPANY COMPARE COMPARES COMPASS COMPEL
COMPELS COMPETE COMPETES COMPILE COMPILES COMPLAIN COMPLETE COMPLEX COMPLIES COMPLY COMPOSE COMPOSES
COMPOST COMPOSTS COMPUTE COMPUTER COMPUTES COMRADE COMRADES CON CONCEAL CONCEALS CONCEDE CONCEDES
CONCEPT CONCEPTS CONCERN CONCERNS CONCERT CONCERTS CONCH CONCISE CONCLUDE CONCRETE CONCUR CONCURS
CONDEMN CONDEMNS CONDOR CONDORS CONDUCT CONDUCTS CONE CONED CONES CONFER CONFERS CONFESS CONFIDE
CONFIDES CONFINE CONFINES CONFIRM CONFIRMS CONFORM CONFORMS CONFUSE CONFUSES CONGRATS CONING CONJURE
CONJURES CONNECT CONNECTS CONNED CONNING CONQUER CONQUERS CONS CONSENT CONSENTS CONSIDER CONSIST
CONSISTS CONSOLE CONSOLES CONSTANT CONSUL CONSULS CONSULT CONSULTS CONSUME CONSUMES CONTACT CONTACTS
CONTAIN CONTAINS CONTENT CONTENTS CONTEST CONTESTS CONTEXT CONTEXTS CONTINUE CONTOUR CONTOURS
CONTRACT CONTRAST CONTROL CONTROLS CONVERT CONVERTS CONVEX CONVEY CONVEYS CONVICT CONVICTS CONVINCE
CONVOY CONVOYS COO COOED COOING COOK COOKED COOKER COOKERS COOKIE COOKIES COOKING COOKS COOL COOLED
COOLER COOLERS COOLEST COOLING COOLS COOP COOPED COOPING COOPS COOS COOT COOTS COP COPE COPED COPES
COPIED COPIER COPIERS COPIES COPING COPPED COPPER COPPERS COPPING COPS COPY COPYING CORAL CORALS
CORD CORDED CORDIAL CORDIALS CORDING CORDON CORDONS CORDS CORE CORED CORES CORING CORK CORKED
CORKING CORKS CORN CORNED CORNER CORNERS CORNET CORNETS CORNING CORNS CORNY CORPSE CORPSES CORRAL
CORRALS CORRECT CORRECTS CORRIDOR CORSET CORSETS COSMIC COSMOS COSMOSES COST COSTED COSTING COSTLY
COSTS COSTUME COSTUMES COSY COT COTS COTTAGE COTTAGES COTTON COTTONS COUCH COUCHED COUCHES COUGAR
COUGARS COUGH COUGHED COUGHS COULD COUNCIL COUNCILS COUNSEL COUNSELS COUNT COUNTED COUNTER COUNTERS
COUNTIES COUNTRY COUNTS COUNTY COUP COUPE COUPES COUPLE COUPLED COUPLES COUPON COUPONS COUPS COURAGE
COURIER COURIERS COURSE COURSED COURSES COURT COURTED COURTS COUSIN COUSINS COVE COVER COVERED
COVERS COVERT COVERTS COVES COVET COVETED COVETS COW COWARD COWARDS COWBOY COWBOYS COWED COWER
COWERED COWERS COWING COWL COWLING COWLS COWS COY COYOTE COYOTES COZIER COZIES COZIEST COZY CRAB
CRABBED CRABS CRACK CRACKED CRACKER CRACKERS CRACKLE CRACKLES CRACKS CRADLE CRADLED CRADLES CRAFT
CRAFTED CRAFTS CRAFTY CRAG CRAGGY CRAGS CRAM CRAMMED CRAMP CRAMPED CRAMPS CRAMS CRANE CRANED CRANES
CRANING CRANK CRANKED CRANKS CRANKY CRANNIES CRANNY CRASH CRASHED CRASHES CRASS CRATE CRATED CRATER
CRATERS CRATES CRATING CRAVE CRAVED CRAVEN CRAVENS CRAVES CRAVING CRAWL CRAWLED CRAWLS CRAYON
CRAYONS CRAZE CRAZED CRAZES CRAZIES CRAZING CRAZY CREAK CREAKED CREAKS CREAKY CREAM CREAMED CREAMS
CREAMY CREASE CREASED CREASES CREATE CREATED CREATES CREATION CREATIVE CREATOR CREATORS CREATURE
CREDIT CREDITS CREED CREEDS CREEK CREEKS CREEP CREEPS CREEPY CREPE CREPES CREPT CRESCENT CRESS CREST
CRESTED CRESTS CREVICE CREVICES CREW CREWED CREWING CREWS CRIB CRIBBED CRIBS CRICKET CRICKETS CRIED
CRIER CRIERS CRIES CRIME CRIMES CRIMINAL CRIMP CRIMPED CRIMPS CRIMSON CRIMSONS CRINGE CRINGED
CRINGES CRINKLE CRINKLES CRISIS CRISP CRISPED CRISPER CRISPS CRISPY CRITIC CRITICS CROAK CROAKED
CROAKS CROCHET CROCHETS CROCK CROCKED CROCKS CROCUS CROCUSES CRONE CRONES CRONIES CRONY CROOK
CROOKED CROOKS CROON CROONED CROONS CROP CROPPED CROPS CROSS CROSSED CROSSES CROSSING CROUCH
CROUCHES CROW CROWBAR CROWBARS CROWD CROWDED CROWDS CROWED CROWING CROWN CROWNED CROWNS CROWS
CRUCIAL CRUDE CRUEL CRUELTY CRUISE CRUISED CRUISER CRUISERS CRUISES CRUMB CRUMBED CRUMBLE CRUMBLES
CRUMBS CRUMPET CRUMPETS CRUMPLE CRUMPLES CRUNCH CRUNCHES CRUSADE CRUSADES CRUSH CRUSHED CRUSHES
CRUST CRUSTED CRUSTS CRUSTY CRUTCH CRUTCHES CRUX CRUXES CRY CRYING CRYPT CRYPTS CRYSTAL CRYSTALS CUB
CUBE CUBED CUBES CUBIC CUBING CUBS CUCKOO CUCKOOS CUCUMBER CUD CUDDLE CUDDLED CUDDLES CUDS CUE CUED
CUES CUFF CUFFED CUFFING CUFFS CUING CUISINE CUISINES CULL CULLED CULLING CULLS CULPRIT CULPRITS
CULT CULTS CULTURE CULTURES CUNNING CUP CUPBOARD CUPCAKE CUPCAKES CUPPED CUPPING CUPS CUR CURATOR
CURATORS CURB CURBED CURBING CURBS CURD CURDLE CURDLED CURDLES CURDS CURE CURED CURES CURFEW CURFEWS
CURING CURIOUS CURL CURLED CURLEW CURLEWS CURLING CURLS CURRENT CURRENTS CURRIED CURRIES CURRY CURS
CURSE CURSED CURSES CURSING CURSOR CURSORS CURT CURTAIN CURTAINS CURTSIES CURTSY CURVE CURVED CURVES
CURVING CUSHION CUSHIONS CUSP CUSPS CUSTARD CUSTARDS CUSTODY CUSTOM CUSTOMER CUSTOMS CUT CUTE CUTER
CUTEST CUTLERY CUTS CUTTER CUTTERS CUTTING CYAN CYCLE CYCLED CYCLES CYCLING CYCLIST CYCLISTS CYCLONE
CYCLONES CYGNET CYGNETS CYMBAL CYMBALS CYNIC CYNICS CYST CYSTS CZAR CZARS
DAB DABBED DABBING DABBLE DABBLED DABBLES DABS DAD DADDIES DADDY DADS DAFFODIL DAFT DAGGER DAGGERS
DAILIES DAILY DAINTIES DAINTY DAIRIES DAIRY DAIS DAISES DAISIES DAISY DALE DALES DAM DAMAGE DAMAGED
DAMAGES DAME DAMES DAMMED DAMMING DAMN DAMNED DAMNING DAMNS DAMP DAMPED DAMPEN DAMPENS DAMPER
DAMPERS DAMPEST DAMPING DAMPS DAMS DAMSEL DAMSELS DANCE DANCED DANCER DANCERS DANCES DANCING DANDIES
DANDY DANGER DANGERS DANGLE DANGLED DANGLES DANK DAPPER DAPPLE DAPPLED DAPPLES DARE DARED DARES
DARING DARK DARKEN DARKENS DARKER DARKEST DARKLY DARKNESS DARLING DARLINGS DARN DARNED DARNING DARNS
DART DARTED DARTING DARTS DASH DASHED DASHES DASHING DATA DATE DATED DATES DATING DAUB DAUBED
DAUBING DAUBS DAUGHTER DAUNT DAUNTED DAUNTS DAWDLE DAWDLED DAWDLES DAWN DAWNED DAWNING DAWNS DAY
DAYBREAK DAYDREAM DAYLIGHT DAYS DAYTIME DAZE DAZED DAZES DAZING DAZZLE DAZZLED DAZZLES DEACON
DEACONS DEAD DEADLINE DEADLY DEAF DEAFEN DEAFENS DEAL DEALER DEALERS DEALING DEALS DEALT DEAN DEANS
DEAR DEARER DEAREST DEARLY DEARS DEARTH DEARTHS DEATH DEATHS DEB DEBATE DEBATED DEBATES DEBIT
DEBITED DEBITS DEBRIS DEBS DEBT DEBTOR DEBTORS DEBTS DEBUG DEBUGS DEBUT DEBUTED DEBUTS DECADE
DECADES DECAL DECALS DECAY DECAYED DECAYS DECEIT DECEITS DECEIVE DECEIVES DECEMBER DECENCY DECENT
DECIDE
DECIDED DECIDES DECIMAL DECIMALS DECISION DECK DECKED DECKING DECKS DECLARE DECLARES DECLINE
DECLINES DECODE DECODED DECODES DECOR DECORATE DECORS DECOY DECOYED DECOYS DECREE DECREED DECREES
DEDUCE DEDUCED DEDUCES DEDUCT DEDUCTS DEED DEEDED DEEDING DEEDS DEEM DEEMED DEEMING DEEMS DEEP
DEEPEN DEEPENS DEEPER DEEPEST DEEPLY DEEPS DEER DEFACE DEFACED DEFACES DEFAULT DEFAULTS DEFEAT
DEFEATS DEFECT DEFECTS DEFEND DEFENDS DEFENSE DEFENSES DEFER DEFERS DEFIANT DEFICIT DEFICITS DEFIED
DEFIES DEFINE DEFINED DEFINES DEFINITE DEFLATE DEFLATES DEFLECT DEFLECTS DEFORM DEFORMS DEFT DEFUSE
DEFUSED DEFUSES DEFY DEFYING DEGREE DEGREES DEITIES DEITY DELAY DELAYED DELAYS DELETE DELETED
DELETES DELI DELICATE DELIGHT DELIGHTS DELIS DELIVER DELIVERS DELIVERY DELL DELLS DELTA DELTAS
DELUDE DELUDED DELUDES DELUGE DELUGED DELUGES DELUXE DELVE DELVED DELVES DELVING DEMAND DEMANDS
DEMEAN DEMEANS DEMISE DEMISED DEMISES DEMO DEMOED DEMOING DEMON DEMONS DEMOS DEMOTE DEMOTED DEMOTES
DEMURE DEN DENIAL DENIALS DENIED DENIES DENIM DENIMS DENOTE DENOTED DENOTES DENS DENSE DENSER
DENSEST DENSITY DENT DENTAL DENTED DENTING DENTIST DENTISTS DENTS DENY DENYING DEPART DEPARTS DEPEND
DEPENDS DEPICT DEPICTS DEPLOY DEPLOYS DEPORT DEPORTS DEPOSE DEPOSED DEPOSES DEPOSIT DEPOSITS DEPOT
DEPOTS DEPRESS DEPRIVE DEPRIVES DEPTH DEPTHS DEPUTIES DEPUTY DERAIL DERAILS DERIDE DERIDED DERIDES
DERIVE DERIVED DERIVES DESCEND DESCENDS DESCENT DESCENTS DESCRIBE DESERT DESERTS DESERVE DESERVES
DESIGN DESIGNER DESIGNS DESIRE DESIRED DESIRES DESIST DESISTS DESK DESKS DESKTOP DESKTOPS DESPAIR
DESPAIRS DESPISE DESPISES DESPITE DESPOT DESPOTS DESSERT DESSERTS DESTINY DESTROY DESTROYS DETACH
DETACHES DETAIL DETAILS DETAIN DETAINS DETECT DETECTS DETER DETERS DETEST DETESTS DETOUR DETOURS
DEVELOP DEVELOPS DEVICE DEVICES DEVIL DEVILED DEVILS DEVISE DEVISED DEVISES DEVOID DEVOTE DEVOTED
DEVOTES DEVOUR DEVOURS DEVOUT DEW DEWY DIAGRAM DIAGRAMS DIAL DIALECT DIALECTS DIALED DIALING DIALS
DIAMETER DIAMOND DIAMONDS DIARIES DIARY DICE DICED DICES DICING DID DIE DIED DIES DIESEL DIESELS
DIET DIETED DIETING DIETS DIFFER DIFFERS DIG DIGEST DIGESTS DIGGER DIGGERS DIGGING DIGIT DIGITAL
DIGITS DIGNITY DIGS DILEMMA DILEMMAS DILL DILLS DILUTE DILUTED DILUTES DIM DIME DIMES DIMLY DIMMED
DIMMER DIMMERS DIMMEST DIMMING DIMPLE DIMPLED DIMPLES DIMS DIN DINE DINED DINER DINERS DINES DING
DINGED DINGHIES DINGHY DINGING DINGO DINGOES DINGS DINGY DINING DINNED DINNER DINNERS DINNING
DINOSAUR DINS DINT DIP DIPLOMA DIPLOMAS DIPPED DIPPER DIPPERS DIPPING DIPS DIRE DIRECT DIRECTOR
DIRECTS DIRGE DIRGES DIRT DIRTIED DIRTIER DIRTIES DIRTY DISABLE DISABLES DISARM DISARMS DISASTER
DISC DISCARD DISCARDS DISCERN DISCERNS DISCO DISCOED DISCORD DISCORDS DISCOS DISCOVER DISCS DISCUSS
DISEASE DISEASES DISGUST DISGUSTS DISH DISHED DISHES DISHING DISK DISKS DISLIKE DISLIKES DISMAL
DISMAY DISMAYS DISMISS DISPEL DISPELS DISPLAY DISPLAYS DISPOSE DISPOSES DISPUTE DISPUTES DISRUPT
DISRUPTS DISTANCE DISTANT DISTIL DISTORT DISTORTS DISTRICT DISTURB DISTURBS DITCH DITCHED DITCHES
DITHER DITHERS DITTIES DITTO DITTOED DITTOS DITTY DIVA DIVAS DIVE DIVED DIVER DIVERS DIVERSE DIVERT
DIVERTS DIVES DIVIDE DIVIDED DIVIDES DIVINE DIVINED DIVINES DIVING DIVISION DIVORCE DIVORCES DIZZIED
DIZZIES DIZZY DO DOC DOCILE DOCK DOCKED DOCKING DOCKS DOCS DOCTOR DOCTORS DODGE DODGED DODGES
DODGING DODO DODOS DOE DOER DOERS DOES DOFF DOFFED DOFFING DOFFS DOG DOGGED DOGGING DOGS DOING DOLE
DOLED DOLES DOLING DOLL DOLLAR DOLLARS DOLLED DOLLING DOLLOP DOLLOPS DOLLS DOLPHIN DOLPHINS DOLT
DOLTS DOMAIN DOMAINS DOME DOMED DOMES DOMING DOMINO DOMINOES DON DONATE DONATED DONATES DONE DONKEY
DONKEYS DONNED DONNING DONOR DONORS DONS DOODLE DOODLED DOODLES DOOM DOOMED DOOMING DOOMS DOOR
DOORBELL DOORS DOORSTEP DOORWAY DOORWAYS DOPE DOPED DOPES DOPING DORK DORKS DORM DORMANT DORMS DOSE
DOSED DOSES DOSING DOT DOTE DOTED DOTES DOTING DOTS DOTTED DOTTING DOUBLE DOUBLED DOUBLES DOUBT
DOUBTED DOUBTS DOUGH DOUGHNUT DOUR DOUSE DOUSED DOUSES DOUSING DOVE DOVES DOWDIES DOWDY DOWEL
DOWELED DOWELS DOWN DOWNED DOWNHILL DOWNING DOWNLOAD DOWNPOUR DOWNS DOWNTOWN DOWNY DOZE DOZED DOZEN
DOZENS DOZES DOZING DRAB DRABS DRAFT DRAFTED DRAFTS DRAG DRAGGED DRAGON DRAGONS DRAGS DRAIN DRAINED
DRAINS DRAKE DRAKES DRAM DRAMA DRAMAS DRAMATIC DRAMS DRANK DRAPE DRAPED DRAPES DRAPING DRASTIC DRAW
DRAWER DRAWERS DRAWING DRAWL DRAWLED DRAWLS DRAWN DRAWS DREAD DREADED DREADFUL DREADS DREAM DREAMED
DREAMER DREAMERS DREAMS DREAMT DREAMY DREARY DREDGE DREDGED DREDGES DRENCH DRENCHES DRESS DRESSED
DRESSER DRESSERS DRESSES DREW DRIBBLE DRIBBLES DRIED DRIER DRIERS DRIES DRIEST DRIFT DRIFTED DRIFTER
DRIFTERS DRIFTS DRILL DRILLED DRILLS DRINK DRINKS DRIP DRIPPED DRIPS DRIVE DRIVEL DRIVELS DRIVEN
DRIVER DRIVERS DRIVES DRIVEWAY DRIVING DRIZZLE DRIZZLES DROLL DRONE DRONED DRONES DRONING DROOL
DROOLED DROOLS DROOP DROOPED DROOPS DROP DROPLET DROPLETS DROPPED DROPS DROUGHT DROUGHTS DROVE
DROVES DROWN DROWNED DROWNS DROWSY DRUG DRUGGED DRUGS DRUM DRUMMED DRUMMER DRUMMERS DRUMS DRUNK
DRUNKS DRY DRYER DRYERS DRYING DUAL DUB DUBBED DUBBING DUBS DUCK DUCKED DUCKING DUCKLING DUCKS DUCT
DUCTING DUCTS DUD DUDE DUDED DUDES DUDING DUDS DUE DUEL DUELED DUELING DUELS DUES DUET DUETS DUG
DUKE DUKES DULL DULLED DULLER DULLEST DULLING DULLS DULY DUMB DUMMIES DUMMY DUMP DUMPED DUMPING
DUMPS DUNCE DUNCES DUNE DUNES DUNG DUNGED DUNGEON DUNGEONS DUNGING DUNGS DUNK DUNKED DUNKING DUNKS
DUO DUOS DUPE DUPED DUPES DUPING DUPLEX DUPLEXES DURABLE DURATION DURESS DURING DUSK DUSKY DUST
DUSTED DUSTER DUSTERS DUSTING DUSTS DUSTY DUTIES DUTIFUL DUTY DUVET DUVETS DWARF DWARFED DWARFS
DWELL DWELLS DWELT DWINDLE DWINDLES DYE DYED DYES DYING DYNAMIC DYNAMICS DYNAMO DYNAMOS DYNASTY
EACH EAGER EAGERLY EAGLE EAGLES EAR EARED EARFUL EARFULS EARL EARLIER EARLS EARLY EARN EARNED EARNER
EARNERS EARNEST EARNESTS EARNING EARNS EARRING EARRINGS EARS EARTH EARTHED EARTHEN EARTHS EARTHY
EARWIG EARWIGS EASE EASED EASEL EASELS EASES EASIER EASIEST EASILY EASING EAST EASTERN EASTWARD EASY
EAT EATEN EATER EATERIES EATERS EATERY EATING EATS EAVE EAVES EBB EBBED EBBING EBBS EBONIES EBONY
ECHO ECHOED ECHOES ECHOING ECHOS ECLIPSE ECLIPSES ECOLOGY ECONOMY EDDIED EDDIES EDDY EDDYING EDGE
EDGED EDGES EDGING EDGY EDICT EDICTS EDIT EDITED EDITING EDITION EDITIONS EDITOR EDITORS EDITS
EDUCATE EDUCATES EEL EELS EERIE EFFECT EFFECTS EFFORT EFFORTS EGG EGGED EGGING EGGS EGO EGOS EGRET
EGRETS EH EIDER EIDERS EIGHT EIGHTEEN EIGHTH EIGHTHS EIGHTIES EIGHTS EIGHTY EITHER EJECT EJECTED
EJECTS
EKE EKED EKES EKING ELAPSE ELAPSED ELAPSES ELASTIC ELASTICS ELATE ELATED ELATES ELATING ELBOW
ELBOWED ELBOWS ELDER ELDERLY ELDERS ELDEST ELECT ELECTED ELECTION ELECTRIC ELECTS ELEGANT ELEGIES
ELEGY ELEMENT ELEMENTS ELEPHANT ELEVATE ELEVATES ELEVATOR ELEVEN ELEVENS ELF ELICIT ELICITS ELITE
ELITES ELIXIR ELIXIRS ELK ELKS ELM ELMS ELOPE ELOPED ELOPES ELOPING ELSE ELUDE ELUDED ELUDES ELUDING
ELVES EMAIL EMAILED EMAILS EMBARK EMBARKS EMBASSY EMBED EMBEDS EMBER EMBERS EMBLEM EMBLEMS EMBODIES
EMBODY EMBRACE EMBRACES EMERALD EMERALDS EMERGE EMERGED EMERGES EMINENT EMIT EMITS EMOJI EMOTION
EMOTIONS
EMPATHY EMPEROR EMPERORS EMPIRE EMPIRES EMPLOY EMPLOYS EMPRESS EMPTIED EMPTIER EMPTIES EMPTY EMU
EMUS ENABLE ENABLED ENABLES ENACT ENACTED ENACTS ENAMEL ENAMELS ENCASE ENCASED ENCASES ENCHANT
ENCHANTS ENCLOSE ENCLOSES ENCODE ENCODED ENCODES ENCORE ENCORED ENCORES END ENDEAR ENDEARS ENDED
ENDING ENDINGS ENDLESS ENDOW ENDOWED ENDOWS ENDS ENDURE ENDURED ENDURES ENEMIES ENEMY ENERGIES
ENERGY ENFORCE ENFORCES ENGAGE ENGAGED ENGAGES ENGINE ENGINEER ENGINES ENGRAVE ENGRAVES ENGULF
ENGULFS ENHANCE ENHANCES ENIGMA ENIGMAS ENJOY ENJOYED ENJOYS ENLARGE ENLARGES ENLIST ENLISTS
ENORMOUS ENOUGH ENRAGE ENRAGED ENRAGES ENRICH ENRICHES ENROLL ENROLLS ENSUE ENSUED ENSUES ENSUING
ENSURE ENSURED ENSURES ENTAIL ENTAILS ENTER ENTERED ENTERS ENTICE ENTICED ENTICES ENTIRE ENTITIES
ENTITY ENTRANCE ENTRAP ENTRAPS ENTRIES ENTRY ENVELOPE ENVIED ENVIES ENVOY ENVOYS ENVY ENVYING ENZYME
ENZYMES EON EONS EPIC EPICS EPISODE EPISODES EPOCH EQUAL EQUALED EQUALS EQUATE EQUATED EQUATES
EQUATION EQUATOR EQUATORS EQUIP EQUIPS EQUITIES EQUITY ERA ERAS ERASE ERASED ERASER ERASERS ERASES
ERASING ERE ERECT ERECTED ERECTS ERGO ERMINE ERMINES ERODE ERODED ERODES ERODING EROSION ERR ERRAND
ERRANDS ERRANT ERRATIC ERRED ERRING ERROR ERRORS ERRS ERUPT ERUPTED ERUPTS ESCAPE ESCAPED ESCAPES
ESCORT ESCORTS ESPIED ESPIES ESPRESSO ESPY ESPYING ESSAY ESSAYED ESSAYS ESSENCE ESSENCES ESTATE
ESTATES ESTEEM ESTEEMS ESTIMATE ESTUARY ETCH ETCHED ETCHES ETCHING ETERNAL ETERNITY ETHER ETHIC
ETHICAL ETHICS ETHNIC ETHNICS ETHOS EURO EUROS EVADE EVADED EVADES EVADING EVE EVEN EVENED EVENING
EVENINGS EVENLY EVENS EVENT EVENTS EVER EVERY EVERYDAY EVERYONE EVES EVICT EVICTED EVICTS EVIDENCE
EVIDENT EVIL EVILS EVOKE EVOKED EVOKES EVOKING EVOLVE EVOLVED EVOLVES EWE EWER EWERS EWES EX EXACT
EXACTED EXACTLY EXACTS EXALT EXALTED EXALTS EXAM EXAMINE EXAMINES EXAMPLE EXAMPLES EXAMS EXCEED
EXCEEDS EXCEL EXCELS EXCEPT EXCEPTS EXCESS EXCESSES EXCHANGE EXCITE EXCITED EXCITES EXCITING EXCLAIM
EXCLAIMS EXCLUDE EXCLUDES EXCUSE EXCUSED EXCUSES EXEC EXECS EXECUTE EXECUTES EXEMPT EXEMPTS EXERCISE
EXERT EXERTED EXERTS EXHALE EXHALED EXHALES EXHAUST EXHAUSTS EXHIBIT EXHIBITS EXILE EXILED EXILES
EXILING EXIST EXISTED EXISTS EXIT EXITED EXITING EXITS EXODUS EXODUSES EXOTIC EXOTICS EXPAND EXPANDS
EXPANSE EXPANSES EXPECT EXPECTS EXPEL EXPELS EXPENSE EXPENSES EXPERT EXPERTS EXPIRE EXPIRED EXPIRES
EXPLAIN EXPLAINS EXPLODE EXPLODES EXPLOIT EXPLOITS EXPLORE EXPLORER EXPLORES EXPO EXPORT EXPORTS
EXPOS EXPOSE EXPOSED EXPOSES EXPRESS EXTEND EXTENDS EXTENT EXTENTS EXTERNAL EXTINCT EXTINCTS EXTRA
EXTRACT EXTRACTS EXTRAS EXTREME EXTREMES EYE EYEBROW EYEBROWS EYED EYELASH EYELID EYELIDS EYES
FABLE FABLED FABLES FABRIC FABRICS FABULOUS FACADE FACADES FACE FACED FACES FACET FACETED FACETS
FACIAL FACIALS FACING FACT FACTOR FACTORS FACTORY FACTS FACULTY FAD FADE FADED FADES FADING FADS
FAIL FAILED FAILING FAILS FAILURE FAILURES FAINT FAINTED FAINTER FAINTS FAIR FAIRER FAIREST FAIRIES
FAIRING FAIRLY FAIRS FAIRY FAITH FAITHFUL FAITHS FAKE FAKED FAKES FAKING FALCON FALCONS FALL FALLEN
FALLING FALLOW FALLOWS FALLS FALSE FALTER FALTERS FAME FAMED FAMILIAR FAMILIES FAMILY FAMINE FAMINES
FAMOUS FAN FANCIED FANCIES FANCY FANFARE FANFARES FANG FANGED FANGS FANNED FANNING FANS FANTASY FAR
FARAWAY FARCE FARCES FARE FARED FARES FAREWELL FARING FARM FARMED FARMER FARMERS FARMING FARMS
FARTHER FASHION FASHIONS FAST FASTED FASTEN FASTENS FASTER FASTEST FASTING FASTS FAT FATAL FATE
FATED FATES FATHER FATHERS FATHOM FATHOMS FATIGUE FATIGUES FATING FATS FATTER FATTEST FAUCET FAUCETS
FAULT FAULTED FAULTS FAULTY FAUN FAUNA FAUNAS FAUNS FAVOR FAVORED FAVORITE FAVORS FAWN FAWNED
FAWNING FAWNS FAX FAXED FAXES FAXING FAZE FAZED FAZES FAZING FEAR FEARED FEARFUL FEARING FEARLESS
FEARS FEAST FEASTED FEASTS FEAT FEATHER FEATHERS FEATHERY FEATS FEATURE FEATURES FEBRUARY FED
FEDERAL
FEDERALS FEDS FEE FEEBLE FEED FEEDER FEEDERS FEEDING FEEDS FEEL FEELER FEELERS FEELING FEELINGS
FEELS FEES FEET FEIGN FEIGNED FEIGNS FEINT FEINTED FEINTS FEISTY FELINE FELINES FELL FELLED FELLING
FELLOW FELLOWS FELLS FELT FELTED FELTING FELTS FEMALE FEMALES FEN FENCE FENCED FENCER FENCERS FENCES
FENCING FEND FENDED FENDER FENDERS FENDING FENDS FENNEL FENS FERAL FERN FERNS FERRET FERRETS FERRIED
FERRIES FERRY FERTILE FERVOR FEST FESTER FESTERS FESTIVAL FESTIVE FESTS FETA FETCH FETCHED FETCHES
FETE FETED FETES FETING FEUD FEUDED FEUDING FEUDS FEVER FEVERED FEVERS FEW FEWER FEWEST FEZ FIASCO
FIASCOES FIAT FIATS FIB FIBBED FIBBING FIBER FIBERS FIBS FICKLE FICTION FICTIONS FIDDLE FIDDLED
FIDDLES FIDGET FIDGETS FIELD FIELDED FIELDS FIEND FIENDS FIERCE FIERY FIESTA FIESTAS FIFE FIFES
FIFTEEN FIFTEENS FIFTH FIFTHS FIFTIES FIFTY FIG FIGHT FIGHTER FIGHTERS FIGHTS FIGS FIGURE FIGURED
FIGURES FILE FILED FILES FILET FILING FILL FILLED FILLER FILLERS FILLET FILLETS FILLIES FILLING
FILLS FILLY FILM FILMED FILMING FILMS FILTER FILTERS FILTH FILTHY FIN FINAL FINALE FINALES FINALLY
FINALS FINANCE FINANCES FINCH FINCHES FIND FINDER FINDERS FINDING FINDS FINE FINED FINELY FINER
FINES FINEST FINGER FINGERS FINING FINISH FINISHES FINITE FINNED FINS FIR FIRE FIRED FIREFLY FIRES
FIRESIDE FIREWORK FIRING FIRM FIRMED FIRMER FIRMEST FIRMING FIRMLY FIRMS FIRS FIRST FIRSTS FISCAL
FISCALS FISH FISHED FISHER FISHERS FISHES FISHING FISHY FIST FISTS FIT FITNESS FITS FITTED FITTER
FITTEST FITTING FIVE FIVES FIX FIXED FIXER FIXERS FIXES FIXING FIXTURE FIXTURES FIZZ FIZZED FIZZES
FIZZING FIZZLE FIZZLED FIZZLES FJORD FJORDS FLAB FLAG FLAGGED FLAGS FLAIL FLAILED FLAILS FLAIR
FLAIRS FLAK FLAKE FLAKED FLAKES FLAKING FLAKY FLAME FLAMED FLAMES FLAMING FLAMINGO FLAN FLANK
FLANKED FLANKS FLANNEL FLANNELS FLANS FLAP FLAPPED FLAPS FLARE FLARED FLARES FLARING FLASH FLASHED
FLASHES FLASHY FLASK FLASKS FLAT FLATLY FLATS FLATTED FLATTEN FLATTENS FLATTER FLATTERS FLAUNT
FLAUNTS FLAVOR FLAVORS FLAW FLAWED FLAWING FLAWS FLAX FLAY FLAYED FLAYING FLAYS FLEA FLEAS FLECK
FLECKED FLECKS FLED FLEE FLEECE FLEECED FLEECES FLEEING FLEES FLEET FLEETED FLEETS FLESH FLESHED
FLESHES FLEW FLEX FLEXED FLEXES FLEXIBLE FLEXING FLICK FLICKED FLICKER FLICKERS FLICKS FLIED FLIER
FLIERS FLIES FLIGHT FLIGHTS FLIMSY FLINCH FLINCHES FLING FLINGS FLINT FLINTS FLIP FLIPPED FLIPPER
FLIPPERS FLIPS FLIRT FLIRTED FLIRTS FLIT FLITS FLITTED FLOAT FLOATED FLOATS FLOCK FLOCKED FLOCKS
FLOE FLOES FLOG FLOGGED FLOGS FLOOD FLOODED FLOODS FLOOR FLOORED FLOORS FLOP FLOPPED FLOPPIES FLOPPY
FLOPS FLORA FLORAL FLORAS FLORID FLORIST FLORISTS FLOSS FLOSSED FLOSSES FLOUR FLOURED FLOURISH
FLOURS FLOUT FLOUTED FLOUTS FLOW FLOWED FLOWER FLOWERS FLOWING FLOWN FLOWS FLU FLUE FLUENT FLUES
FLUFF FLUFFED FLUFFS FLUFFY FLUID FLUIDS FLUKE FLUKES FLUNG FLURRIES FLURRY FLUSH FLUSHED FLUSHES
FLUTE FLUTED FLUTES FLUTING FLUTTER FLUTTERS FLUX FLUXED FLUXES FLUXING FLY FLYER FLYING FOAL FOALED
FOALING FOALS FOAM FOAMED FOAMING FOAMS FOAMY FOB FOBBED FOBBING FOBS FOCAL FOCUS FOCUSED FOCUSES
FODDER FODDERS FOE FOES FOG FOGGED FOGGING FOGGY FOGS FOIL FOILED FOILING FOILS FOLD FOLDED FOLDER
FOLDERS FOLDING FOLDS FOLIAGE FOLK FOLKS FOLLIES FOLLOW FOLLOWS FOLLY FOND FONDER FONDEST FONDLY
FONT FONTS FOOD FOODS FOOL FOOLED FOOLING FOOLISH FOOLS FOOT FOOTBALL FOOTED FOOTING FOOTINGS FOOTS
FOR FORAGE FORAGED FORAGES FORAY FORAYED FORAYS FORBEAR FORBEARS FORBID FORBIDS FORCE FORCED FORCES
FORCING FORD FORDED FORDING FORDS FORE FORECAST FOREHEAD FOREIGN FORES FORESEE FORESEES FOREST
FORESTS FOREVER FORFEIT FORFEITS FORGE FORGED FORGER FORGERS FORGES FORGET FORGETS FORGING FORGIVE
FORGIVES FORGO FORGOES FORGOT FORK FORKED FORKING FORKS FORLORN FORM FORMAL FORMALS FORMAT FORMATS
FORMED FORMER FORMING FORMS FORMULA FORMULAS FORT FORTE FORTES FORTH FORTIES FORTIFY FORTS FORTUNE
FORTUNES FORTY FORUM FORUMS FORWARD FORWARDS FOSSIL FOSSILS FOSTER FOSTERS FOUGHT FOUL FOULED
FOULING FOULS FOUND FOUNDED FOUNDER FOUNDERS FOUNDS FOUNTAIN FOUR FOURS FOURTEEN FOURTH FOURTHS FOWL
FOWLED FOWLING FOWLS FOX FOXED FOXES FOXING FOXY FOYER FOYERS FRACTION FRAGILE FRAGMENT FRAGRANT
FRAIL FRAME FRAMED FRAMES FRAMING FRANK FRANKED FRANKS FRANTIC FRAUD FRAUDS FRAY FRAYED FRAYING
FRAYS FREAK FREAKED FREAKS FRECKLE FRECKLES FREE FREED FREEDOM FREEDOMS FREEING FREELY FREER FREES
FREEST FREEZE FREEZER FREEZERS FREEZES FREIGHT FREIGHTS FRENZIES FRENZY FREQUENT FRESCO FRESCOES
FRESH FRESHEN FRESHENS FRESHER FRET FRETS FRETTED FRIAR FRIARS FRIDAY FRIDGE FRIDGES FRIED FRIEND
FRIENDLY
FRIENDS FRIES FRIGATE FRIGATES FRIGHT FRIGHTEN FRIGHTS FRIGID FRILL FRILLED FRILLS FRINGE FRINGED
FRINGES FRISK FRISKED FRISKS FRISKY FRITTER FRITTERS FRO FROCK FROCKS FROG FROGS FROLIC FROLICS FROM
FROND FRONDS FRONT FRONTED FRONTIER FRONTS FROST FROSTED FROSTS FROSTY FROTH FROTHED FROTHS FROTHY
FROWN FROWNED FROWNS FROZE FROZEN FRUGAL FRUIT FRUITED FRUITS FRUITY FRY FRYER FRYERS FRYING FUDGE
FUDGED FUDGES FUDGING FUEL FUELED FUELING FUELS FULFILL FULFILLS FULL FULLER FULLEST FULLING FULLY
FUMBLE FUMBLED FUMBLES FUME FUMED FUMES FUMING FUN FUNCTION FUND FUNDED FUNDING FUNDS FUNERAL
FUNERALS FUNGI FUNGUS FUNK FUNKED FUNKING FUNKS FUNKY FUNNEL FUNNELS FUNNIER FUNNIES FUNNY FUR
FURIES FURIOUS FURL FURLED FURLING FURLS FURNACE FURNACES FURNISH FURRED FURRING FURROW FURROWS
FURRY FURS FURTHER FURTHERS FURY FUSE FUSED FUSES FUSING FUSION FUSIONS FUSS FUSSED FUSSES FUSSING
FUSSY FUTILE FUTURE FUTURES FUZZ FUZZED FUZZES FUZZING FUZZY
GAB GABBED GABBING GABS GADGET GADGETS GAFF GAFFED GAFFING GAFFS GAG GAGGED GAGGING GAGGLE GAGGLES
GAGS GAILY GAIN GAINED GAINING GAINS GAIT GAITER GAITERS GAITS GAL GALA GALAS GALAXIES GALAXY GALE
GALES GALL GALLANT GALLANTS GALLED GALLERY GALLEY GALLEYS GALLING GALLON GALLONS GALLOP GALLOPS
GALLS GALORE GALS GAMBIT GAMBITS GAMBLE GAMBLED GAMBLER GAMBLERS GAMBLES GAME GAMED GAMER GAMES
GAMING GANDER GANDERS GANG GANGED GANGING GANGS GANNET GANNETS GAP GAPE GAPED GAPES GAPING GAPS
GARAGE GARAGED GARAGES GARB GARBAGE GARBED GARBING GARBS GARDEN GARDENER GARDENS GARGLE GARGLED
GARGLES GARLAND GARLANDS GARLIC GARMENT GARMENTS GARNER GARNERS GARNET GARNETS GARNISH GARRET
GARRETS GAS GASES GASH GASHED GASHES GASHING GASP GASPED GASPING GASPS GASSED GASSING GATE GATED
GATES GATEWAY GATEWAYS GATHER GATHERS GATING GAUDY GAUGE GAUGED GAUGES GAUGING GAUNT GAUZE GAVE
GAVEL GAVELS GAWK GAWKED GAWKING GAWKS GAY GAZE GAZEBO GAZEBOS GAZED GAZELLE GAZELLES GAZES GAZING
GEAR GEARED GEARING GEARS GECKO GECKOS GEE GEEING GEEK GEEKS GEES GEESE GEL GELLED GELLING GELS GEM
GEMS GENDER GENDERS GENE GENERAL GENERALS GENERIC GENERICS GENEROUS GENES GENETIC GENETICS GENIAL
GENIE GENIES GENIUS GENIUSES GENRE GENRES GENT GENTLE GENTLED GENTLES GENTLY GENTS GENUINE GERBIL
GERBILS GERM GERMS GESTURE GESTURES GET GETAWAY GETAWAYS GETS GETTING GEYSER GEYSERS GHASTLY GHOST
GHOSTED GHOSTS GHOUL GHOULS GIANT GIANTS GIDDY GIFT GIFTED GIFTING GIFTS GIG GIGANTIC GIGGED GIGGING
GIGGLE GIGGLED GIGGLES GIGS GILD GILDED GILDING GILDS GILL GILLS GILT GILTS GIN GINGER GINGERS
GINNED GINNING GINS GIRAFFE GIRAFFES GIRD GIRDED GIRDER GIRDERS GIRDING GIRDS GIRL GIRLS GIRTH
GIRTHS GIST GIVE GIVEN GIVENS GIVER GIVERS GIVES GIVING GLACIER GLACIERS GLAD GLADE GLADES GLADLY
GLADS GLAMOUR GLAMOURS GLANCE GLANCED GLANCES GLAND GLANDS GLARE GLARED GLARES GLARING GLASS GLASSED
GLASSES GLASSY GLAZE GLAZED GLAZES GLAZING GLEAM GLEAMED GLEAMS GLEAN GLEANED GLEANS GLEE GLEN GLENS
GLIB GLIDE GLIDED GLIDER GLIDERS GLIDES GLIDING GLIMMER GLIMMERS GLIMPSE GLIMPSES GLINT GLINTED
GLINTS GLISTEN GLISTENS GLITCH GLITCHES GLITTER GLITTERS GLOAT GLOATED GLOATS GLOBAL GLOBE GLOBED
GLOBES GLOBING GLOOM GLOOMY GLORIED GLORIES GLORIFY GLORIOUS GLORY GLOSS GLOSSED GLOSSES GLOSSIES
GLOSSY GLOVE GLOVED GLOVES GLOVING GLOW GLOWED GLOWING GLOWS GLUE GLUED GLUES GLUING GLUM GLUT GLUTS
GLUTTED GNAT GNATS GNAW GNAWED GNAWING GNAWS GNOME GNOMES GNU GNUS GO GOAD GOADED GOADING GOADS GOAL
GOALS GOAT GOATS GOB GOBBED GOBBING GOBBLE GOBBLED GOBBLES GOBLET GOBLETS GOBLIN GOBLINS GOBS GOD
GODDESS GODS GOES GOING GOLD GOLDEN GOLDFISH GOLDS GOLF GOLFED GOLFER GOLFERS GOLFING GOLFS GONDOLA
GONDOLAS GONE GONG GONGED GONGING GONGS GOO GOOD GOODBYE GOODBYES GOODNESS GOODS GOOEY GOOF GOOFED
GOOFING GOOFS GOOFY GOON GOONS GOOP GOOSE GOOSED GOOSES GOOSING GOPHER GOPHERS GORE GORED GORES
GORGE GORGED GORGEOUS GORGES GORGING GORILLA GORILLAS GORING GORSE GORY GOSH GOSHAWK GOSHAWKS
GOSLING GOSLINGS GOSPEL GOSPELS GOSSIP GOSSIPS GOT GOTHIC GOUGE GOUGED GOUGES GOUGING GOURD GOURDS
GOURMET GOURMETS GOUT GOVERN GOVERNS GOWN GOWNED GOWNING GOWNS GRAB GRABBED GRABS GRACE GRACED
GRACEFUL GRACES GRACING GRADE GRADED GRADER GRADERS GRADES GRADING GRADUAL GRADUATE GRAFT GRAFTED
GRAFTS GRAIL GRAIN GRAINED GRAINS GRAINY GRAM GRAMMAR GRAMMARS GRAMS GRAND GRANDER GRANDMA GRANDMAS
GRANDPA GRANDPAS GRANDS GRANDSON GRANITE GRANNIES GRANNY GRANT GRANTED GRANTS GRAPE GRAPES GRAPH
GRAPHED GRAPHIC GRAPHICS GRAPHS GRAPPLE GRAPPLES GRASP GRASPED GRASPS GRASS GRASSED GRASSES GRASSY
GRATE GRATED GRATEFUL GRATER GRATERS GRATES GRATING GRAVE GRAVED GRAVEL GRAVELS GRAVES GRAVIES
GRAVING GRAVITY GRAVY GRAY GRAYED GRAYER GRAYEST GRAYING GRAYS GRAZE GRAZED GRAZES GRAZING GREASE
GREASED GREASES GREASY GREAT GREATER GREATLY GREATS GREBE GREBES GREED GREEDY GREEN GREENED GREENER
GREENS GREET GREETED GREETING GREETS GREW GREY GRID GRIDDLE GRIDDLES GRIDS GRIEF GRIEFS GRIEVE
GRIEVED GRIEVES GRILL GRILLE GRILLED GRILLES GRILLS GRIM GRIMACE GRIMACES GRIME GRIMED GRIMES
GRIMING GRIMY GRIN GRIND GRINDS GRINNED GRINS GRIP GRIPE GRIPED GRIPES GRIPING GRIPPED GRIPS GRISLY
GRIT GRITS GRITTED GRITTY GRIZZLY GROAN GROANED GROANS GROCER GROCERS GROCERY GROOM GROOMED GROOMS
GROOVE GROOVED GROOVES GROOVY GROPE GROPED GROPES GROPING GROSS GROSSED GROSSES GROTTO GROTTOES
GROUND GROUNDS GROUP GROUPED GROUPS GROUSE GROUSED GROUSES GROUT GROUTED GROUTS GROVE GROVEL GROVELS
GROVES GROW GROWER GROWERS GROWING GROWL GROWLED GROWLS GROWN GROWS GROWTH GROWTHS GRUB GRUBBED
GRUBBY GRUBS GRUDGE GRUDGED GRUDGES GRUEL GRUFF GRUMBLE GRUMBLES GRUMPY GRUNT GRUNTED GRUNTS GUARD
GUARDED GUARDIAN GUARDS GUAVA GUAVAS GUESS GUESSED GUESSES GUEST GUESTED GUESTS GUFF GUIDANCE GUIDE
GUIDED GUIDES GUIDING GUILD GUILDS GUILE GUILT GUILTY GUISE GUISES GUITAR GUITARS GULF GULFS GULL
GULLED GULLIES GULLING GULLS GULLY GULP GULPED GULPING GULPS GUM GUMDROP GUMDROPS GUMMED GUMMING
GUMS GUN GUNK GUNNED GUNNING GUNS GURGLE GURGLED GURGLES GURU GURUS GUSH GUSHED GUSHES GUSHING GUST
GUSTED GUSTING GUSTO GUSTS GUSTY GUT GUTS GUTTED GUTTER GUTTERS GUTTING GUY GUYED GUYS GYM GYMS GYRO
GYROS
HA HABIT HABITAT HABITATS HABITS HACK HACKED HACKER HACKERS HACKING HACKS HAD HAG HAGGLE HAGGLED
HAGGLES HAGS HAIKU HAIL HAILED HAILING HAILS HAIR HAIRCUT HAIRCUTS HAIRED HAIRS HAIRY HAKE HAKES
HALE HALED HALES HALF HALFWAY HALING HALL HALLS HALLWAY HALLWAYS HALO HALOED HALOGEN HALOGENS
HALOING HALOS HALT HALTED HALTER HALTERS HALTING HALTS HALVE HALVED HALVES HALVING HAM HAMLET
HAMLETS HAMMED HAMMER HAMMERS HAMMING HAMMOCK HAMMOCKS HAMPER HAMPERS HAMS HAMSTER HAMSTERS HAND
HANDBAG HANDBAGS HANDED HANDFUL HANDFULS HANDING HANDLE HANDLED HANDLES HANDS HANDSOME HANDY HANG
HANGAR HANGARS HANGED HANGER HANGERS HANGING HANGS HAPPEN HAPPENS HAPPIER HAPPILY HAPPY HARBOR
HARBORS HARD HARDEN HARDENS HARDER HARDEST HARDLY HARDY HARE HARED HARES HARING HARK HARKED HARKING
HARKS HARM HARMED HARMFUL HARMING HARMLESS HARMONY HARMS HARNESS HARP HARPED HARPING HARPS HARRIER
HARRIERS HARROW HARROWS HARSH HARSHER HART HARTS HARVEST HARVESTS HAS HASH HASHED HASHES HASHING
HASSLE HASSLED HASSLES HASTE HASTED HASTEN HASTENS HASTES HASTING HASTY HAT HATCH HATCHED HATCHES
HATCHET HATCHETS HATE HATED HATES HATH HATING HATRED HATREDS HATS HATTED HATTER HATTERS HATTING
HAUGHTY HAUL HAULED HAULING HAULS HAUNT HAUNTED HAUNTS HAVE HAVEN HAVENS HAVES HAVING HAVOC HAWK
HAWKED HAWKING HAWKS HAY HAYED HAYING HAYS HAZARD HAZARDS HAZE HAZED HAZEL HAZELS HAZES HAZIER
HAZIEST HAZING HAZY HE HEAD HEADACHE HEADED HEADER HEADERS HEADING HEADLINE HEADS HEADY HEAL HEALED
HEALER HEALERS HEALING HEALS HEALTH HEALTHY HEAP HEAPED HEAPING HEAPS HEAR HEARD HEARER HEARERS
HEARING HEARINGS HEARS HEART HEARTEN HEARTENS HEARTH HEARTHS HEARTIES HEARTS HEARTY HEAT HEATED
HEATER HEATERS HEATH HEATHER HEATHS HEATING HEATS HEAVE HEAVED HEAVEN HEAVENLY HEAVENS HEAVES
HEAVIER HEAVIES HEAVILY HEAVING HEAVY HECK HECKLE HECKLED HECKLES HECTIC HEDGE HEDGED HEDGEHOG
HEDGES HEDGING HEED HEEDED HEEDING HEEDS HEEL HEELED HEELING HEELS HEFT HEFTED HEFTING HEFTS HEFTY
HEIGHT HEIGHTS HEIR HEIRS HEIST HEISTED HEISTS HELD HELIUM HELIX HELL HELLO HELLOS HELM HELMET
HELMETS HELMS HELP HELPED HELPER HELPERS HELPFUL HELPING HELPS HEM HEMMED HEMMING HEMP HEMS HEN
HENCE HENS HER HERALD HERALDS HERB HERBAL HERBALS HERBS HERD HERDED HERDER HERDERS HERDING HERDS
HERE HEREBY HERESIES HERESY HERITAGE HERMIT HERMITS HERO HEROES HEROIC HEROICS HEROINE HEROINES
HEROISM HERON HERONS HERRING HERRINGS HERS HERSELF HEW HEWED HEWING HEWN HEWS HEX HEXED HEXES HEXING
HEY HI HICCUP HICCUPS HID HIDDEN HIDE HIDED HIDES HIDING HIGH HIGHER HIGHEST HIGHLAND HIGHLY HIGHS
HIGHWAY HIGHWAYS HIJACK HIJACKS HIKE HIKED HIKER HIKERS HIKES HIKING HILL HILLS HILLSIDE HILLTOP
HILLTOPS HILLY HILT HILTS HIM HIMS HIMSELF HIND HINDER HINDERS HINDS HINGE HINGED HINGES HINGING
HINT HINTED HINTING HINTS HIP HIPPED HIPPING HIPPO HIPPOS HIPS HIRE HIRED HIRES HIRING HIS HISS
HISSED HISSES HISSING HISTORY HIT HITCH HITCHED HITCHES HITS HITTER HITTERS HITTING HIVE HIVED HIVES
HIVING HOARD HOARDED HOARDS HOARSE HOAX HOAXED HOAXES HOAXING HOB HOBBIES HOBBLE HOBBLED HOBBLES
HOBBY HOBO HOBOS HOBS HOCK HOCKED HOCKEY HOCKING HOCKS HOE HOED HOES HOG HOGGED HOGGING HOGS HOIST
HOISTED HOISTS HOLD HOLDER HOLDERS HOLDING HOLDS HOLE HOLED HOLES HOLIDAY HOLIDAYS HOLIER HOLIEST
HOLING HOLLER HOLLERS HOLLIES HOLLOW HOLLOWS HOLLY HOLSTER HOLSTERS HOLY HOMAGE HOMAGES HOME HOMED
HOMELAND HOMELESS HOMELY HOMES HOMESICK HOMEWARD HOMEWORK HOMING HONE HONED HONES HONEST HONESTLY
HONESTY HONEY HONEYED HONEYS HONING HONK HONKED HONKING HONKS HONOR HONORED HONORS HOOD HOODED
HOODIE HOODIES HOODING HOODS HOOF HOOFED HOOFING HOOFS HOOK HOOKED HOOKING HOOKS HOOP HOOPED HOOPING
HOOPOE HOOPS HOORAY HOOT HOOTED HOOTING HOOTS HOP HOPE HOPED HOPEFUL HOPEFULS HOPES HOPING HOPPED
HOPPER HOPPERS HOPPING HOPS HORDE HORDED HORDES HORIZON HORIZONS HORN HORNED HORNET HORNETS HORNS
HORRIBLE HORRID HORROR HORRORS HORSE HORSED HORSES HORSING HOSE HOSED HOSES HOSING HOSPITAL HOST
HOSTAGE HOSTAGES HOSTED HOSTEL HOSTELS HOSTILE HOSTILES HOSTING HOSTS HOT HOTEL HOTELS HOTS HOTTED
HOTTER HOTTEST HOTTING HOUND HOUNDED HOUNDS HOUR HOURLY HOURS HOUSE HOUSED HOUSES HOUSING HOVEL
HOVELS HOVER HOVERED HOVERS HOW HOWEVER HOWL HOWLED HOWLING HOWLS HOWS HUB HUBBUB HUBBUBS HUBS
HUDDLE HUDDLED HUDDLES HUE HUED HUES HUFF HUFFED HUFFING HUFFS HUG HUGE HUGGED HUGGING HUGS HUH HULA
HULAS HULK HULKING HULKS HULL HULLED HULLING HULLS HUM HUMAN HUMANE HUMANITY HUMANS HUMBLE HUMBLED
HUMBLES HUMID HUMMED HUMMING HUMOR HUMORED HUMORS HUMP HUMPED HUMPING HUMPS HUMS HUNCH HUNCHED
HUNCHES HUNDRED HUNDREDS HUNG HUNGER HUNGERS HUNGRY HUNK HUNKER HUNKERS HUNKS HUNT HUNTED HUNTER
HUNTERS HUNTING HUNTS HURDLE HURDLED HURDLES HURL HURLED HURLING HURLS HURRAY HURRIED HURRIES HURRY
HURT HURTFUL HURTING HURTLE HURTLED HURTLES HURTS HUSBAND HUSBANDS HUSH HUSHED HUSHES HUSHING HUSK
HUSKED HUSKIES HUSKING HUSKS HUSKY HUSTLE HUSTLED HUSTLES HUT HUTCH HUTCHES HUTS HYBRID HYBRIDS
HYDRANT HYDRANTS HYENA HYENAS HYGIENE HYMN HYMNED HYMNING HYMNS HYPE HYPED HYPER HYPES HYPHEN
HYPHENS HYPING
I IBEX IBEXES IBIS IBISES ICE ICEBERG ICEBERGS ICED ICES ICICLE ICICLES ICIER ICIEST ICILY ICING
ICINGS ICON ICONIC ICONS ICY ID IDEA IDEAL IDEALLY IDEALS IDEAS IDENTITY IDIOM IDIOMS IDIOT IDIOTS
IDLE
IDLED IDLES IDLING IDLY IDOL IDOLS IDS IF IFFY IFS IGLOO IGLOOS IGNITE IGNITED IGNITES IGNORE
IGNORED IGNORES IGUANA IGUANAS ILK ILKS ILL ILLEGAL ILLEGALS ILLNESS ILLS ILLUSION IMAGE IMAGED
IMAGES IMAGINE IMAGINES IMAGING IMITATE IMITATES IMMENSE IMMERSE IMMERSES IMMUNE IMP IMPACT IMPACTS
IMPAIR IMPAIRS IMPART IMPARTS IMPEDE IMPEDED IMPEDES IMPISH IMPLIED IMPLIES IMPLY IMPORT IMPORTS
IMPOSE IMPOSED IMPOSES IMPRESS IMPRINT IMPRINTS IMPROVE IMPROVES IMPS IMPULSE IMPULSES IMPURE IN
INANE INCENSE INCENSES INCH INCHED INCHES INCHING INCITE INCITED INCITES INCLINE INCLINES INCLUDE
INCLUDES INCOME INCOMES INCREASE INDEED INDENT INDENTS INDEX INDEXED INDEXES INDIGO INDOOR INDOORS
INDUCE INDUCED INDUCES INDULGE INDULGES INDUSTRY INEPT INERT INERTIA INFANT INFANTS INFECT INFECTS
INFER INFERNO INFERNOS INFERS INFEST INFESTS INFINITE INFLATE INFLATES INFLICT INFLICTS INFO INFORM
INFORMS INFUSE INFUSED INFUSES INGEST INGESTS INGOT INGOTS INHABIT INHABITS INHALE INHALED INHALES
INHERIT INHERITS INITIAL INITIALS INJECT INJECTS INJURE INJURED INJURES INJURIES INJURY INK INKED
INKING INKJET INKLING INKLINGS INKS INKY INLAND INLAY INLAYS INLET INLETS INMATE INMATES INN INNATE
INNER INNING INNOCENT INNS INPUT INPUTS INQUIRE INQUIRES INQUIRY INSANE INSECT INSECTS INSERT
INSERTS INSET INSETS INSIDE INSIDES INSIGHT INSIGHTS INSIST INSISTS INSOLE INSOLES INSPECT INSPECTS
INSPIRE INSPIRES INSTALL INSTALLS INSTANCE INSTANT INSTANTS INSTEAD INSTINCT INSULAR INSULT INSULTS
INSURE INSURED INSURES INTACT INTAKE INTAKES INTEGER INTEGERS INTEND INTENDS INTENSE INTENT INTENTS
INTEREST INTERIM INTERIOR INTERN INTERNAL INTERNET INTERNS INTO INTRO INTROS INTRUDE INTRUDES INVADE
INVADED INVADES INVALID INVALIDS INVENT INVENTOR INVENTS INVERSE INVERSES INVERT INVERTS INVEST
INVESTS INVITE INVITED INVITES INVOICE INVOICES INVOKE INVOKED INVOKES INVOLVE INVOLVES INWARD
INWARDS IODINE ION IONS IOTA IOTAS IRATE IRE IRIS IRISES IRK IRKED IRKING IRKS IRON IRONED IRONIC
IRONIES IRONING IRONS IRONY IS ISLAND ISLANDS ISLE ISLES ISLET ISLETS ISOLATE ISOLATES ISSUE ISSUED
ISSUES ISSUING IT ITALIC ITALICS ITCH ITCHED ITCHES ITCHING ITCHY ITEM ITEMS ITS ITSELF IVIED IVIES
IVORIES IVORY IVY
JAB JABBED JABBING JABS JACK JACKAL JACKALS JACKDAW JACKDAWS JACKED JACKET JACKETS JACKING JACKPOT
JACKPOTS JACKS JADE JADED JADES JADING JAGGED JAGUAR JAGUARS JAIL JAILED JAILER JAILERS JAILING
JAILS JAM JAMB JAMBS JAMMED JAMMING JAMS JANGLE JANGLED JANGLES JANITOR JANITORS JANUARY JAR JARGON
JARRED
JARRING JARS JASMINE JASMINES JASPER JAUNT JAUNTED JAUNTS JAUNTY JAVA JAVELIN JAVELINS JAW JAWED
JAWING JAWS JAY JAYS JAZZ JAZZED JAZZES JAZZING JEALOUS JEALOUSY JEANS JEEP JEEPS JEER JEERED
JEERING JEERS JELLIED JELLIES JELLY JERK JERKED JERKING JERKS JERSEY JERSEYS JEST JESTED JESTER
JESTERS JESTING JESTS JET JETS JETTED JETTIES JETTING JETTY JEWEL JEWELED JEWELRY JEWELS JIB JIBBED
JIBBING JIBE JIBED JIBES JIBING JIBS JIG JIGGED JIGGING JIGGLE JIGGLED JIGGLES JIGS JIGSAW JIGSAWS
JILT JILTED JILTING JILTS JINGLE JINGLED JINGLES JINX JINXED JINXES JINXING JIVE JIVED JIVES JIVING
JOB JOBBED JOBBING JOBS JOCKEY JOCKEYS JOG JOGGED JOGGER JOGGERS JOGGING JOGS JOIN JOINED JOINER
JOINERS JOINING JOINS JOINT JOINTED JOINTS JOIST JOISTS JOKE JOKED JOKER JOKERS JOKES JOKING JOLLIED
JOLLIES JOLLY JOLT JOLTED JOLTING JOLTS JOSTLE JOSTLED JOSTLES JOT JOTS JOTTED JOTTING JOURNAL
JOURNALS JOURNEY JOURNEYS JOUST JOUSTED JOUSTS JOVIAL JOWL JOWLS JOY JOYED JOYFUL JOYING JOYOUS JOYS
JUBILEE JUBILEES JUDGE JUDGED JUDGES JUDGING JUDO JUG JUGGED JUGGING JUGGLE JUGGLED JUGGLER JUGGLERS
JUGGLES JUGS JUICE JUICED JUICES JUICING JUICY JULY JUMBLE JUMBLED JUMBLES JUMBO JUMBOS JUMP JUMPED
JUMPER JUMPERS JUMPING JUMPS JUMPY JUNCO JUNCOS JUNCTION JUNE JUNGLE JUNGLES JUNIOR JUNIORS JUNIPER
JUNIPERS JUNK
JUNKED JUNKING JUNKS JURIES JUROR JURORS JURY JUST JUSTICE JUSTICES JUSTIFY JUSTLY JUT JUTE JUTS
JUTTED JUTTING
KALE KANGAROO KARATE KARMA KART KARTS KAYAK KAYAKED KAYAKS KEBAB KEBABS KEEL KEELED KEELING KEELS
KEEN KEENED KEENER KEENEST KEENING KEENS KEEP KEEPER KEEPERS KEEPING KEEPS KEG KEGS KELP KEN KENNED
KENNEL KENNELS KENNING KENS KEPT KERNEL KERNELS KESTREL KESTRELS KETCHUP KETTLE KETTLES KEY KEYBOARD
KEYED KEYHOLE KEYHOLES KEYING KEYS KHAKI KHAKIS KICK KICKED KICKER KICKERS KICKING KICKS KID KIDDED
KIDDING KIDNAP KIDNAPS KIDNEY KIDNEYS KIDS KILL KILLED KILLER KILLERS KILLING KILLS KILN KILNED
KILNING KILNS KILO KILOS KILT KILTED KILTS KIMONO KIMONOS KIN KIND KINDER KINDEST KINDLE KINDLED
KINDLES KINDLY KINDNESS KINDRED KINDS KINETIC KINETICS KING KINGDOM KINGDOMS KINGS KINK KINKED
KINKING KINKS KINSHIP KIOSK KIOSKS KIPPER KIPPERS KISS KISSED KISSES KISSING KIT KITCHEN KITCHENS
KITE KITED KITES KITING KITS KITTED KITTEN KITTENS KITTIES KITTING KITTY KIWI KIWIS KNACK KNACKS
KNAVE KNAVES KNEAD KNEADED KNEADS KNEE KNEED KNEEING KNEEL KNEELS KNEES KNELT KNEW KNIFE KNIFED
KNIFES KNIFING KNIGHT KNIGHTS KNIT KNITS KNITTED KNIVES KNOB KNOBS KNOCK KNOCKED KNOCKS KNOLL KNOLLS
KNOT KNOTS KNOTTED KNOW KNOWING KNOWN KNOWS KNUCKLE KNUCKLES KOALA KOALAS
LAB LABEL LABELED LABELS LABOR LABORED LABORS LABS LACE LACED LACES LACING LACK LACKED LACKING LACKS
LACQUER LACQUERS LACY LAD LADDER LADDERS LADEN LADIES LADLE LADLED LADLES LADLING LADS LADY LADYBUG
LADYBUGS LAG LAGER LAGERS LAGGED LAGGING LAGOON LAGOONS LAGS LAID LAIN LAIR LAIRS LAKE LAKES LAMA
LAMAS LAMB LAMBED LAMBING LAMBS LAME LAMED LAMENT LAMENTS LAMES LAMING LAMP LAMPS LANCE LANCED
LANCES LANCING LAND LANDED LANDER LANDING LANDLORD LANDMARK LANDS LANE LANES LANGUAGE LANK LANKY
LANTERN LANTERNS LAP LAPEL LAPELS LAPPED LAPPING LAPS LAPSE LAPSED LAPSES LAPSING LAPTOP LAPTOPS
LAPWING LAPWINGS LARCH LARCHES LARD LARDED LARDER LARDERS LARDING LARDS LARGE LARGELY LARGER LARGES
LARGEST LARK LARKED LARKING LARKS LARVA LASER LASERS LASH LASHED LASHES LASHING LASS LASSES LASSO
LASSOED LASSOS LAST LASTED LASTING LASTLY LASTS LATCH LATCHED LATCHES LATE LATELY LATENT LATER
LATERAL LATERALS LATEST LATH LATHE LATHED LATHER LATHERS LATHES LATHING LATHS LATTE LATTER LATTES
LATTICE LATTICES LAUD LAUDED LAUDING LAUDS LAUGH LAUGHED LAUGHS LAUGHTER LAUNCH LAUNCHES LAUNDER
LAUNDERS LAUNDRY LAUREL LAURELS LAVA LAVENDER LAVISH LAVISHES LAW LAWFUL LAWN LAWNS LAWS LAWYER
LAWYERS LAX LAY LAYER LAYERED LAYERS LAYING LAYOUT LAYOUTS LAYS LAZE LAZED LAZES LAZIED LAZIER
LAZIES LAZIEST LAZILY LAZING LAZY LAZYING LEA LEAD LEADED LEADER LEADERS LEADING LEADS LEAF LEAFED
LEAFING LEAFLET LEAFLETS LEAFS LEAFY LEAGUE LEAGUED LEAGUES LEAK LEAKED LEAKING LEAKS LEAKY LEAN
LEANED LEANER LEANEST LEANING LEANS LEANT LEAP LEAPED LEAPING LEAPS LEAPT LEARN LEARNED LEARNER
LEARNERS LEARNING LEARNS LEARNT LEAS LEASE LEASED LEASES LEASH LEASHED LEASHES LEASING LEAST LEATHER
LEATHERS LEAVE LEAVED LEAVES LEAVING LECTERN LECTERNS LECTURE LECTURES LED LEDGE LEDGER LEDGERS
LEDGES LEE LEECH LEECHED LEECHES LEEK LEEKS LEER LEERED LEERING LEERS LEES LEFT LEFTS LEG LEGACIES
LEGACY LEGAL LEGALS LEGEND LEGENDS LEGGED LEGGING LEGIBLE LEGION LEGIONS LEGS LEISURE LEMON LEMONADE
LEMONS LEMUR LEMURS LEND LENDER LENDERS LENDING LENDS LENGTH LENGTHS LENGTHY LENIENT LENS LENSES
LENT LENTIL LENTILS LEOPARD LEOPARDS LESS LESSEN LESSENS LESSER LESSON LESSONS LEST LET LETHAL LETS
LETTER LETTERS LETTING LETTUCE LETTUCES LEVEL LEVELED LEVELS LEVER LEVERED LEVERS LEVIED LEVIES LEVY
LEVYING LIABLE LIAR LIARS LIBEL LIBELED LIBELS LIBERAL LIBERALS LIBERTY LIBRARY LICE LICENSE
LICENSES LICHEN LICHENS LICK LICKED LICKING LICKS LID LIDDED LIDS LIE LIED LIEN LIES LIEU LIFE
LIFETIME
LIFT LIFTED LIFTER LIFTERS LIFTING LIFTS LIGHT LIGHTED LIGHTEN LIGHTENS LIGHTER LIGHTERS LIGHTLY
LIGHTS LIKE LIKED LIKELY LIKEN LIKENED LIKENS LIKES LIKEWISE LIKING LILAC LILACS LILIES LILO LILOS
LILT LILTED LILTING LILTS LILY LIMB LIMBER LIMBERS LIMBO LIMBOS LIMBS LIME LIMED LIMES LIMING LIMIT
LIMITED LIMITS LIMO LIMOS LIMP LIMPED LIMPET LIMPETS LIMPING LIMPS LINE LINEAR LINED LINEN LINENS
LINER LINERS LINES LINGER LINGERS LINGO LINGOES LINING LININGS LINK LINKED LINKING LINKS LINNET
LINNETS LINT LINTED LINTING LINTS LION LIONESS LIONS LIP LIPPED LIPS LIQUID LIQUIDS LIQUOR LIQUORS
LISP LISPED LISPING LISPS LIST LISTED LISTEN LISTENS LISTING LISTS LIT LITER LITERAL LITERALS LITERS
LITHE LITTER LITTERS LITTLE LIVE LIVED LIVELY LIVER LIVERS LIVES LIVID LIVING LIVINGS LIZARD LIZARDS
LLAMA LLAMAS LOAD LOADED LOADER LOADERS LOADING LOADS LOAF LOAFED LOAFER LOAFERS LOAFING LOAFS LOAM
LOAN LOANED LOANING LOANS LOATH LOATHE LOATHED LOATHES LOAVES LOB LOBBED LOBBIED LOBBIES LOBBING
LOBBY LOBE LOBED LOBES LOBS LOBSTER LOBSTERS LOCAL LOCALE LOCALES LOCALS LOCATE LOCATED LOCATES
LOCATION LOCH LOCK LOCKED LOCKER LOCKERS LOCKET LOCKETS LOCKING LOCKS LOCUST LOCUSTS LODE LODES
LODGE LODGED LODGER LODGERS LODGES LODGING LOFT LOFTED LOFTING LOFTS LOFTY LOG LOGGED LOGGER LOGGERS
LOGGING LOGIC LOGICAL LOGO LOGOS LOGS LOIN LOINS LOLL LOLLED LOLLING LOLLS LONE LONELY LONER LONERS
LONESOME LONG LONGED LONGER LONGEST LONGING LONGS LOO LOOK LOOKED LOOKING LOOKOUT LOOKOUTS LOOKS
LOOM LOOMED LOOMING LOOMS LOON LOONS LOOP LOOPED LOOPING LOOPS LOOS LOOSE LOOSED LOOSEN LOOSENS
LOOSER LOOSES LOOSEST LOOSING LOOT LOOTED LOOTING LOOTS LOP LOPE LOPED LOPES LOPING LOPPED LOPPING
LOPS LORD LORDED LORDING LORDS LORE LORRIES LORRY LOSE LOSER LOSERS LOSES LOSING LOSS LOSSES LOST
LOT LOTION LOTIONS LOTS LOTTERY LOTUS LOTUSES LOUD LOUDER LOUDEST LOUDLY LOUNGE LOUNGED LOUNGES
LOUSE LOUSED LOUSES LOUSING LOUSY LOUT LOUTS LOVABLE LOVE LOVED LOVELIES LOVELY LOVER LOVERS LOVES
LOVING LOW LOWED LOWER LOWERED LOWERS LOWEST LOWING LOWLY LOWS LOYAL LOYALTY LUCID LUCK LUCKED
LUCKIER LUCKILY LUCKING LUCKS LUCKY LUG LUGE LUGES LUGGAGE LUGGED LUGGING LUGS LULL LULLABY LULLED
LULLING LULLS LUMBER LUMBERS LUMINOUS LUMP LUMPED LUMPING LUMPS LUMPY LUNAR LUNCH LUNCHED LUNCHES
LUNG LUNGE LUNGED LUNGES LUNGING LUNGS LURCH LURCHED LURCHES LURE LURED LURES LURID LURING LURK
LURKED LURKING LURKS LUSH LUSHES LUST LUSTED LUSTER LUSTING LUSTS LUTE LUTES LUXURIES LUXURY LYE
LYING LYNX LYNXES LYRE LYRES LYRIC LYRICS
MA MACAW MACAWS MACE MACED MACES MACHINE MACHINES MACING MACRO MACROS MAD MADAM MADAMS MADDEN
MADDENS MADDER MADDEST MADDING MADE MADLY MADNESS MADS MAGAZINE MAGENTA MAGIC MAGICAL MAGICIAN
MAGICS MAGMA MAGNET MAGNETIC MAGNETS MAGNIFY MAGPIE MAGPIES MAID MAIDEN MAIDENS MAIDS MAIL MAILBOX
MAILED MAILER MAILERS MAILING MAILS MAIM MAIMED MAIMING MAIMS MAIN MAINLY MAINS MAINTAIN MAIZE
MAIZES MAJESTY MAJOR MAJORED MAJORITY MAJORS MAKE MAKER MAKERS MAKES MAKEUP MAKEUPS MAKING MALE
MALES MALICE MALL MALLARD MALLARDS MALLET MALLETS MALLS MALT MALTED MALTING MALTS MAMA MAMAS MAMMAL
MAMMALS MAMMOTH MAMMOTHS MAN MANAGE MANAGED MANAGER MANAGERS MANAGES MANDATE MANDATES MANE MANED
MANES MANGER MANGERS MANGLE MANGLED MANGLES MANGO MANGOES MANIA MANIAC MANIACS MANIAS MANIC MANICS
MANKIND MANLY MANNED MANNER MANNERS MANNING MANOR MANORS MANS MANSION MANSIONS MANTEL MANTELS MANTIS
MANTISES MANTLE MANTLED MANTLES MANTRA MANTRAS MANUAL MANUALS MANURE MANURED MANURES MANY MAP MAPLE
MAPLES MAPPED MAPPING MAPS MAR MARATHON MARBLE MARBLED MARBLES MARCH MARCHED MARCHES MARE MARES
MARGIN MARGINS MARINA MARINAS MARINE MARINES MARITAL MARK MARKED MARKER MARKERS MARKET MARKETS
MARKING MARKS MAROON MAROONS MARRED MARRIAGE MARRIED MARRIEDS MARRIES MARRING MARROW MARROWS MARRY
MARS MARSH MARSHAL MARSHALS MARSHES MARSHY MART MARTEN MARTENS MARTIAL MARTIN MARTINS MARTS MARTYR
MARTYRS MARVEL MARVELS MASCOT MASCOTS MASH MASHED MASHES MASHING MASK MASKED MASKING MASKS MASON
MASONS MASS MASSAGE MASSAGES MASSED MASSES MASSING MASSIVE MAST MASTED MASTER MASTERS MASTERY MASTS
MAT MATCH MATCHED MATCHES MATE MATED MATERIAL MATES MATH MATHS MATINEE MATINEES MATING MATRIX MATRON
MATRONS MATS MATTE MATTED MATTER MATTERS MATTES MATTING MATTRESS MATURE MATURED MATURES MAUL MAULED
MAULING MAULS MAUVE MAW MAWS MAXIM MAXIMS MAXIMUM MAXIMUMS MAY MAYBE MAYBES MAYHEM MAYO MAYOR MAYORS
MAZE MAZES ME MEAD MEADOW MEADOWS MEAGER MEAL MEALS MEAN MEANDER MEANDERS MEANER MEANEST MEANING
MEANINGS MEANS MEANT MEANTIME MEASURE MEASURES MEAT MEATS MEATY MECHANIC MEDAL MEDALS MEDDLE MEDDLED
MEDDLES MEDIA MEDIAN MEDIANS MEDIAS MEDIC MEDICAL MEDICALS MEDICINE MEDICS MEDIUM MEDIUMS MEDLEY
MEDLEYS MEEK MEET MEETING MEETINGS MEETS MEGA MELD MELDED MELDING MELDS MELLOW MELLOWS MELODIES
MELODY MELON MELONS MELT MELTED MELTING MELTS MEMBER MEMBERS MEME MEMENTO MEMENTOS MEMES MEMO MEMOIR
MEMOIRS MEMORIAL MEMORIES MEMORY MEMOS MEN MENACE MENACED MENACES MEND MENDED MENDING MENDS MENIAL
MENIALS MENTAL MENTION MENTIONS MENTOR MENTORS MENU MENUS MEOW MEOWED MEOWING MEOWS MERCHANT MERCIES
MERCURY MERCY MERE MERELY MERES MERGE MERGED MERGER MERGERS MERGES MERGING MERIT MERITED MERITS
MERLIN MERMAID MERMAIDS MERRIER MERRY MESA MESAS MESH MESHED MESHES MESHING MESS MESSAGE MESSAGES
MESSED MESSES MESSING MESSY MET METAL METALED METALS METEOR METEORS METER METERED METERS METHOD
METHODS METRIC METRICS METRO METROS MEW MEWED MEWING MEWS MICA MICE MICROBE MICROBES MID MIDAIR
MIDDAY MIDDLE MIDDLES MIDGE MIDGES MIDNIGHT MIDST MIDWAY MIDWAYS MIGHT MIGHTY MIGRANT MIGRANTS
MIGRATE MIGRATES MILD MILDER MILDEST MILDEW MILDEWS MILDLY MILE MILEAGE MILEAGES MILES MILK MILKED
MILKING MILKS MILKY MILL MILLED MILLER MILLERS MILLET MILLING MILLION MILLIONS MILLS MIME MIMED
MIMES MIMIC MIMICS MIMING MINCE MINCED MINCES MINCING MIND MINDED MINDFUL MINDING MINDS MINE MINED
MINER MINERAL MINERALS MINERS MINES MINGLE MINGLED MINGLES MINI MINIMAL MINIMUM MINIMUMS MINING
MINION MINIONS MINIS MINK MINKS MINNOW MINNOWS MINOR MINORED MINORS MINT MINTED MINTING MINTS MINTY
MINUS MINUSES MINUTE MINUTED MINUTES MIRACLE MIRACLES MIRAGE MIRAGES MIRE MIRED MIRES MIRING MIRROR
MIRRORS MIRTH MISCHIEF MISER MISERIES MISERS MISERY MISFIT MISFITS MISHAP MISHAPS MISLAY MISLAYS
MISLEAD MISLEADS MISS MISSED MISSES MISSILE MISSILES MISSING MISSION MISSIONS MIST MISTAKE MISTAKES
MISTED MISTER MISTERS MISTING MISTS MISTY MISUSE MISUSED MISUSES MITE MITES MITT MITTEN MITTENS
MITTS MIX MIXED MIXER MIXERS MIXES MIXING MIXTURE MIXTURES MOAN MOANED MOANING MOANS MOAT MOATED
MOATS MOB MOBBED MOBBING MOBILE MOBILES MOBS MOCHA MOCK MOCKED MOCKING MOCKS MODE MODEL MODELED
MODELS MODEM MODEMS MODERN MODERNS MODES MODEST MODESTY MODIFIES MODIFY MODULE MODULES MOIST MOISTEN
MOISTENS MOISTURE MOLAR MOLARS MOLD MOLDED MOLDING MOLDS MOLE MOLES MOLLUSK MOLLUSKS MOLT MOLTED
MOLTEN MOLTING MOLTS MOM MOMENT MOMENTS MOMMIES MOMMY MOMS MONARCH MONDAY MONEY MONEYED MONEYS
MONITOR
MONITORS MONK MONKEY MONKEYS MONKS MONO MONSOON MONSOONS MONSTER MONSTERS MONTH MONTHLY MONTHS MOO
MOOD MOODS MOODY MOOED MOOING MOON MOONBEAM MOONED MOONING MOONLIT MOONS MOOR MOORED MOORHEN
MOORHENS MOORING MOORS MOOS MOOSE MOOT MOOTED MOOTING MOOTS MOP MOPE MOPED MOPEDS MOPES MOPING
MOPPED MOPPING MOPS MORAL MORALE MORALS MORBID MORE MORES MORN MORNING MORNINGS MORNS MORPH MORPHED
MORPHS MORSEL MORSELS MORTAL MORTALS MORTAR MORTARS MOSAIC MOSAICS MOSQUE MOSQUES MOSQUITO MOSS
MOSSES MOSSY MOST MOSTLY MOTE MOTEL MOTELS MOTES MOTH MOTHER MOTHERS MOTHS MOTIF MOTIFS MOTION
MOTIONS MOTIVE MOTIVES MOTLEY MOTLEYS MOTOR MOTORED MOTORS MOTTO MOTTOES MOUND MOUNDED MOUNDS MOUNT
MOUNTAIN MOUNTED MOUNTS MOURN MOURNED MOURNS MOUSE MOUSED MOUSES MOUSING MOUSSE MOUSSED MOUSSES
MOUTH MOUTHED MOUTHS MOVE MOVED MOVEMENT MOVER MOVERS MOVES MOVIE MOVIES MOVING MOW MOWED MOWER
MOWERS MOWING MOWN MOWS MUCH MUCK MUCKED MUCKING MUCKS MUD MUDDIED MUDDIES MUDDLE MUDDLED MUDDLES
MUDDY MUFFIN MUFFINS MUFFLE MUFFLED MUFFLES MUG MUGGED MUGGING MUGS MULCH MULCHED MULCHES MULE MULES
MULL MULLED MULLING MULLS MULTIPLY MUM MUMBLE MUMBLED MUMBLES MUMMIES MUMMY MUMS MUNCH MUNCHED
MUNCHES MUNDANE MUNDANES MURAL MURALS MURDER MURDERS MURK MURKS MURKY MURMUR MURMURS MUSCLE MUSCLED
MUSCLES MUSE MUSED MUSES MUSEUM MUSEUMS MUSH MUSHED MUSHES MUSHING MUSHROOM MUSHY MUSIC MUSICAL
MUSICALS MUSICIAN MUSICS MUSING MUSK MUSKET MUSKETS MUSLIN MUSSEL MUSSELS MUST MUSTANG MUSTANGS
MUSTARD MUSTER MUSTERS MUSTS MUSTY MUTANT MUTANTS MUTATE MUTATED MUTATES MUTE MUTED MUTES MUTING
MUTINIES MUTINY MUTT MUTTER MUTTERS MUTTON MUTTS MUTUAL MUZZLE MUZZLED MUZZLES MY MYRIAD MYRIADS
MYSELF MYSTERY MYSTIC MYSTICS MYSTIFY MYTH MYTHS
NAB NABBED NABBING NABS NAG NAGGED NAGGING NAGS NAIL NAILED NAILING NAILS NAIVE NAKED NAME NAMED
NAMELY NAMES NAMING NANNIES NANNY NAP NAPE NAPES NAPKIN NAPKINS NAPPED NAPPING NAPS NARRATE NARRATES
NARROW NARROWS NASAL NASALS NASTY NATION NATIONAL NATIONS NATIVE NATIVES NATURAL NATURALS NATURE
NATURES NAUGHTY NAUSEA NAVAL NAVE NAVEL NAVELS NAVES NAVIES NAVIGATE NAVY NAY NAYS NEAR NEARBY
NEARED NEARER NEAREST NEARING NEARLY NEARS NEAT NEATER NEATEST NEATLY NEBULA NECK NECKED NECKING
NECKLACE NECKS NECTAR NEED NEEDED NEEDING NEEDLE NEEDLED NEEDLES NEEDS NEEDY NEGATE NEGATED NEGATES
NEGATIVE NEGLECT NEGLECTS NEIGH NEIGHBOR NEIGHED NEIGHS NEITHER NEON NEPHEW NEPHEWS NERD NERDS NERVE
NERVED NERVES NERVING NERVOUS NEST NESTED NESTING NESTLE NESTLED NESTLES NESTLING NESTS NET NETHER
NETS NETTED NETTING NETTLE NETTLED NETTLES NETWORK NETWORKS NEURON NEURONS NEUTRAL NEUTRALS NEVER
NEW NEWBORN NEWBORNS NEWER NEWEST NEWLY NEWS NEWT NEWTS NEXT NIB NIBBLE NIBBLED NIBBLES NIBS NICE
NICELY NICER NICEST NICHE NICHES NICK NICKED NICKEL NICKELS NICKING NICKS NIECE NIECES NIFTY NIGH
NIGHT NIGHTJAR NIGHTLY NIGHTS NIL NIMBLE NINE NINES NINETEEN NINETIES NINETY NINJA NINJAS NINTH
NINTHS NIP NIPPED NIPPING NIPS NIT NITS NO NOBLE NOBLER NOBLES NOBLEST NOBODIES NOBODY NOD NODDED
NODDING NODE NODES NODS NOEL NOELS NOISE NOISED NOISES NOISIER NOISING NOISY NOMAD NOMADIC NOMADS
NONE NONSENSE NONSTOP NOODLE NOODLED NOODLES NOOK NOOKS NOON NOOSE NOOSES NOPE NOR NORM NORMAL NORMS
NORTH NORTHERN NOSE NOSED NOSES NOSING NOSTRIL NOSTRILS NOSY NOT NOTABLE NOTABLES NOTCH NOTCHED
NOTCHES NOTE NOTEBOOK NOTED NOTES NOTHING NOTHINGS NOTICE NOTICED NOTICES NOTIFIES NOTIFY NOTING
NOTION NOTIONS NOUGAT NOUGATS NOUN NOUNS NOURISH NOVA NOVAS NOVEL NOVELS NOVELTY NOVEMBER NOVICE
NOVICES NOW
NOWHERE NOWISE NOZZLE NOZZLES NUANCE NUANCED NUANCES NUB NUBS NUCLEAR NUCLEUS NUDE NUDES NUDGE
NUDGED NUDGES NUDGING NUGGET NUGGETS NULL NULLS NUMB NUMBED NUMBER NUMBERS NUMBING NUMBS NUN NUNS
NURSE NURSED NURSERY NURSES NURSING NURTURE NURTURES NUT NUTHATCH NUTMEG NUTMEGS NUTS NUTTED NUTTING
NUTTY NUZZLE NUZZLED NUZZLES NYLON NYLONS NYMPH NYMPHS
OAF OAFS OAK OAKEN OAKS OAR OARED OARS OASIS OAT OATH OATHS OATMEAL OATS OBEY OBEYED OBEYING OBEYS
OBJECT OBJECTS OBLIGE OBLIGED OBLIGES OBLONG OBLONGS OBOE OBOES OBSCURE OBSCURES OBSERVE OBSERVES
OBSESS OBSESSES OBSTACLE OBTAIN OBTAINS OBTUSE OBVIOUS OCCASION OCCUPIES OCCUPY OCCUR OCCURS OCEAN
OCEANIC OCEANS OCELOT OCELOTS OCTAGON OCTAGONS OCTAVE OCTAVES OCTET OCTETS OCTOBER OCTOPUS ODD ODDER
ODDEST
ODDITIES ODDITY ODDLY ODDS ODE ODES ODOR ODORED ODORS ODYSSEY ODYSSEYS OF OFF OFFED OFFEND OFFENDS
OFFENSE OFFENSES OFFER OFFERED OFFERS OFFICE OFFICER OFFICERS OFFICES OFFICIAL OFFING OFFS OFFSET
OFFSETS OFT OFTEN OGLE OGLED OGLES OGLING OGRE OGRES OH OHM OHMS OIL OILED OILING OILS OILY OINK
OINKED OINKING OINKS OK OKAY OKAYING OKAYS OKRA OKRAS OLD OLDER OLDEST OLIVE OLIVES OMEGA OMEGAS
OMELET
OMELETS OMEN OMENS OMINOUS OMIT OMITS ON ONCE ONE ONES ONGOING ONION ONIONS ONLINE ONLY ONSET ONSETS
ONTO ONUS ONUSES ONWARD ONYX ONYXES OOPS OOZE OOZED OOZES OOZING OPAL OPALS OPAQUE OPAQUED OPAQUES
OPEN OPENED OPENER OPENERS OPENING OPENINGS OPENLY OPENS OPERA OPERAS OPERATE OPERATES OPINE OPINED
OPINES OPINING OPINION OPINIONS OPPOSE OPPOSED OPPOSES OPPOSITE OPT OPTED OPTIC OPTICAL OPTICS
OPTING OPTION OPTIONS OPTS OPUS OPUSES OR ORACLE ORACLES ORAL ORALS ORANGE ORANGES ORATOR ORATORS
ORB ORBIT ORBITAL ORBITALS ORBITED ORBITS ORBS ORC ORCA ORCHARD ORCHARDS ORCHID ORCHIDS ORCS ORDAIN
ORDAINS ORDEAL ORDEALS ORDER ORDERED ORDERLY ORDERS ORDINARY ORE ORES ORGAN ORGANIC ORGANICS
ORGANIZE ORGANS ORIENT ORIENTS ORIGAMI ORIGIN ORIGINAL ORIGINS ORIOLE ORIOLES ORNAMENT ORNATE ORPHAN
ORPHANS OSPREY OSPREYS OSTRICH OTHER OTHERS OTTER OTTERS OUCH OUGHT OUNCE OUNCES OUR OURS OUST
OUSTED OUSTING OUSTS OUT OUTBACK OUTBACKS OUTCAST OUTCASTS OUTCOME OUTCOMES OUTCRIES OUTCRY OUTDO
OUTDOES OUTDOOR OUTDOORS OUTED OUTER OUTFIT OUTFITS OUTING OUTINGS OUTLAST OUTLASTS OUTLAW OUTLAWS
OUTLET OUTLETS OUTLINE OUTLINES OUTLOOK OUTLOOKS OUTPOST OUTPOSTS OUTPUT OUTPUTS OUTRAGE OUTRAGES
OUTRUN OUTRUNS OUTS OUTSET OUTSETS OUTSIDE OUTSIDES OUTWARD OUTWARDS OUTWIT OUTWITS OVA OVAL OVALS
OVEN OVENS OVER OVERALL OVERALLS OVERCAST OVERCOME OVERDO OVERDOES OVERDUE OVERHEAD OVERLAP OVERLAPS
OVERLOOK OVERS OVERSEE OVERSEES OW OWE OWED OWES OWING OWL OWLET OWLETS OWLS OWN OWNED OWNER OWNERS
OWNING OWNS OX OXEN OXIDE OXIDES OXYGEN OYSTER OYSTERS OZONE
PA PACE PACED PACES PACIFIES PACIFY PACING PACK PACKAGE PACKAGES PACKED PACKER PACKERS PACKET
PACKETS PACKING PACKS PACT PACTS PAD PADDED PADDING PADDLE PADDLED PADDLES PADDOCK PADDOCKS PADLOCK
PADLOCKS PADS PAGAN PAGANS PAGE PAGEANT PAGEANTS PAGED PAGER PAGERS PAGES PAGING PAGODA PAGODAS PAID
PAIL PAILS PAIN PAINED PAINFUL PAINING PAINS PAINT PAINTED PAINTER PAINTERS PAINTING PAINTS PAIR
PAIRED PAIRING PAIRS PAL PALACE PALACES PALATE PALATES PALE PALED PALER PALES PALEST PALETTE
PALETTES PALING PALL PALLED PALLET PALLETS PALLID PALLING PALLS PALM PALMED PALMING PALMS PALS
PALTRY PAMPER PAMPERS PAN PANCAKE PANCAKES PANDA PANDAS PANE PANEL PANELED PANELS PANES PANG PANGS
PANIC PANICS PANNED PANNING PANS PANSIES PANSY PANT PANTED PANTHER PANTHERS PANTING PANTRIES PANTRY
PANTS PAPA PAPAS PAPAYA PAPAYAS PAPER PAPERED PAPERS PAR PARADE PARADED PARADES PARADISE PARADOX
PARAKEET PARALLEL PARASOL PARASOLS PARCEL PARCELS PARDON PARDONS PARE PARED PARENT PARENTS PARES
PARING PARISH PARISHES PARK PARKA PARKAS PARKED PARKING PARKS PARLOR PARLORS PARODIES PARODY PAROLE
PAROLED PAROLES PARRED PARRIED PARRIES PARRING PARROT PARROTS PARRY PARS PARSE PARSED PARSES PARSING
PARSLEY PARSNIP PARSNIPS PARSON PARSONS PART PARTED PARTIAL PARTIALS PARTICLE PARTIED PARTIES
PARTING PARTLY PARTNER PARTNERS PARTS PARTY PASS PASSAGE PASSAGES PASSED PASSES PASSING PASSION
PASSIONS PASSIVE PASSIVES PASSPORT PASSWORD PAST PASTA PASTAS PASTE PASTED PASTEL PASTELS PASTES
PASTIES PASTIME PASTIMES PASTING PASTOR PASTORS PASTRIES PASTRY PASTS PASTURE PASTURES PASTY PAT
PATCH PATCHED PATCHES PATE PATENT PATENTS PATES PATH PATHS PATHWAY PATHWAYS PATIENCE PATIENT
PATIENTS PATIO PATIOS PATRIOT PATRIOTS PATROL PATROLS PATRON PATRONS PATS PATTED PATTER PATTERN
PATTERNS PATTERS PATTING PAUPER PAUPERS PAUSE PAUSED PAUSES PAUSING PAVE PAVED PAVEMENT PAVES PAVING
PAW PAWED PAWING PAWL PAWLS PAWN PAWNED PAWNING PAWNS PAWS PAY PAYED PAYER PAYERS PAYING PAYMENT
PAYMENTS PAYS PEA PEACE PEACEFUL PEACES PEACH PEACHES PEACOCK PEACOCKS PEAK PEAKED PEAKING PEAKS
PEAL PEALED PEALING PEALS PEANUT PEANUTS PEAR PEARL PEARLED PEARLS PEARS PEAS PEASANT PEASANTS PEAT
PEBBLE PEBBLED PEBBLES PECAN PECANS PECK PECKED PECKING PECKS PECTIN PEDAL PEDALED PEDALS PEDDLE
PEDDLED PEDDLES PEEK PEEKED PEEKING PEEKS PEEL PEELED PEELER PEELERS PEELING PEELS PEEP PEEPED
PEEPING PEEPS PEER PEERED PEERING PEERS PEG PEGGED PEGGING PEGS PELICAN PELICANS PELLET PELLETS PELT
PELTED PELTING PELTS PELVIS PELVISES PEN PENAL PENALTY PENCE PENCIL PENCILS PENDANT PENDANTS PENGUIN
PENGUINS PENNANT PENNANTS PENNED PENNIES PENNING PENNY PENS PENSION PENSIONS PENT PEON PEONIES PEONS
PEONY PEOPLE PEOPLED PEOPLES PEP PEPPED PEPPER PEPPERS PEPPING PEPS PER PERCENT PERCENTS PERCH
PERCHED PERCHES PERFECT PERFECTS PERFORM PERFORMS PERFUME PERFUMES PERHAPS PERIL PERILED PERILS
PERIOD PERIODS PERISH PERISHES PERK PERKED PERKING PERKS PERKY PERM PERMED PERMING PERMIT PERMITS
PERMS PERSIST PERSISTS PERSON PERSONAL PERSONS PERSUADE PERT PERUSE PERUSED PERUSES PESKY PESO PESOS
PEST PESTER PESTERS PESTLE PESTLED PESTLES PESTO PESTS PET PETAL PETALED PETALS PETITE PETITES
PETREL PETRELS PETROL PETS PETTED PETTING PETTY PEW PEWS PEWTER PEWTERS PHANTOM PHANTOMS PHASE
PHASED PHASES PHASING PHEASANT PHEW PHOBIA PHOBIAS PHOENIX PHONE PHONED PHONES PHONING PHOTO PHOTOED
PHOTOS PHRASE PHRASED PHRASES PHYSICAL PHYSICS PI PIANIST PIANISTS PIANO PIANOS PICK PICKED PICKER
PICKERS PICKET PICKETS PICKING PICKLE PICKLED PICKLES PICKS PICKUP PICKUPS PICKY PICNIC PICNICS
PICTURE PICTURES PIE PIECE PIECED PIECES PIECING PIED PIER PIERCE PIERCED PIERCES PIERS PIES PIETY
PIG PIGEON PIGEONS PIGGED PIGGING PIGLET PIGLETS PIGMENT PIGMENTS PIGS PIING PIKE PIKED PIKES PIKING
PILE PILED PILES PILGRIM PILGRIMS PILING PILL PILLAR PILLARS PILLED PILLING PILLOW PILLOWS PILLS
PILOT PILOTED PILOTS PIMPLE PIMPLED PIMPLES PIN PINCER PINCERS PINCH PINCHED PINCHES PINE PINED
PINES PING PINGED PINGING PINGS PINING PINK PINKED PINKING PINKS PINNED PINNING PINS PINT PINTS
PIONEER PIONEERS PIOUS PIP PIPE PIPED PIPER PIPERS PIPES PIPING PIPIT PIPITS PIPPED PIPPING PIPS
PIQUE PIQUED PIQUES PIQUING PIRACY PIRATE PIRATED PIRATES PISTOL PISTOLS PISTON PISTONS PIT PITA
PITAS PITCH PITCHED PITCHER PITCHERS PITCHES PITFALL PITFALLS PITH PITHY PITIED PITIES PITS PITTED
PITTING PITY PITYING PIVOT PIVOTED PIVOTS PIXEL PIXELS PIXIE PIXIES PIZZA PIZZAS PLACE PLACED PLACES
PLACID PLACING PLAGUE PLAGUED PLAGUES PLAID PLAIDS PLAIN PLAINER PLAINLY PLAINS PLAIT PLAITED PLAITS
PLAN PLANE PLANED PLANES PLANET PLANETS PLANING PLANK PLANKED PLANKS PLANNED PLANNER PLANNERS PLANS
PLANT PLANTED PLANTER PLANTERS PLANTS PLAQUE PLAQUES PLASMA PLASTER PLASTERS PLASTIC PLASTICS PLATE
PLATEAU PLATEAUS PLATED PLATES PLATFORM PLATING PLATTER PLATTERS PLAY PLAYED PLAYER PLAYERS PLAYFUL
PLAYING PLAYS PLAZA PLAZAS PLEA PLEAD PLEADED PLEADS PLEAS PLEASANT PLEASE PLEASED PLEASES PLEASURE
PLEAT PLEATED PLEATS PLED PLEDGE PLEDGED PLEDGES PLENTY PLIANT PLIED PLIERS PLIES PLIGHT PLIGHTS
PLINTH PLINTHS PLOD PLODDED PLODS PLOP PLOPPED PLOPS PLOT PLOTS PLOTTED PLOUGH PLOVER PLOVERS PLOW
PLOWED PLOWING PLOWS PLOY PLOYS PLUCK PLUCKED PLUCKS PLUCKY PLUG PLUGGED PLUGS PLUM PLUMAGE PLUMB
PLUMBED PLUMBER PLUMBERS PLUMBS PLUME PLUMED PLUMES PLUMING PLUMMET PLUMMETS PLUMP PLUMPED PLUMPS
PLUMS PLUNDER PLUNDERS PLUNGE PLUNGED PLUNGES PLURAL PLURALS PLUS PLUSES PLUSH PLY PLYING PLYWOOD
POACH POACHED POACHER POACHERS POACHES POCKET POCKETS POD PODDED PODDING PODIUM PODIUMS PODS POEM
POEMS POET POETIC POETICS POETRY POETS POINT POINTED POINTER POINTERS POINTS POISE POISED POISES
POISING POISON POISONS POKE POKED POKER POKERS POKES POKING POLAR POLE POLECAT POLECATS POLED POLES
POLICE POLICED POLICES POLICIES POLICY POLING POLISH POLISHES POLITE POLITICS POLKA POLKAED POLKAS
POLL POLLED POLLEN POLLING POLLS POLLUTE POLLUTES POLO POMP POMPOUS PONCHO PONCHOS POND PONDER
PONDERS PONDS PONIED PONIES PONY PONYING POODLE POODLES POOL POOLED POOLING POOLS POOR POORER
POOREST POORLY POP POPCORN POPE POPES POPLAR POPLARS POPPED POPPIES POPPING POPPY POPS POPULAR PORCH
PORCHES PORE PORED PORES PORING PORK POROUS PORRIDGE PORT PORTAL PORTALS PORTED PORTER PORTERS
PORTING PORTION PORTIONS PORTLY PORTRAIT PORTRAY PORTRAYS PORTS POSE POSED POSER POSERS POSES POSH
POSIES POSING POSITION POSITIVE POSSE POSSES POSSESS POSSIBLE POST POSTAGE POSTAL POSTCARD POSTED
POSTER POSTERS POSTING POSTMAN POSTS POSTURE POSTURES POSY POT POTATO POTATOES POTENT POTION POTIONS
POTS POTTED POTTER POTTERS POTTERY POTTING POUCH POUCHED POUCHES POULTRY POUNCE POUNCED POUNCES
POUND POUNDED POUNDS POUR POURED POURING POURS POUT POUTED POUTING POUTS POVERTY POWDER POWDERS
POWER POWERED POWERFUL POWERS POX POXES PRACTICE PRAIRIE PRAIRIES PRAISE PRAISED PRAISES PRAM PRAMS
PRANCE PRANCED PRANCES PRANK PRANKS PRATTLE PRATTLES PRAWN PRAWNED PRAWNS PRAY PRAYED PRAYER PRAYERS
PRAYING PRAYS PREACH PREACHES PRECEDE PRECEDES PRECIOUS PRECISE PRECISES PREDATOR PREDICT PREDICTS
PREEN PREENED PREENS PREFACE PREFACES PREFER PREFERS PREFIX PREFIXES PREGNANT PRELUDE PRELUDES
PREMIER PREMIERS PREMISE PREMISES PREMIUM PREMIUMS PREP PREPARE PREPARES PREPPED PREPS PRESENCE
PRESENT PRESENTS PRESERVE PRESIDE PRESIDES PRESS PRESSED PRESSES PRESSURE PRESUME PRESUMES PRETEND
PRETENDS PRETEXT PRETEXTS PRETTIES PRETTY PRETZEL PRETZELS PREVAIL PREVAILS PREVENT PREVENTS PREVIEW
PREVIEWS PREVIOUS PREY PREYED PREYING PREYS PRICE PRICED PRICES PRICING PRICK PRICKED PRICKLE
PRICKLES PRICKLY PRICKS PRIDE PRIDED PRIDES PRIDING PRIED PRIES PRIEST PRIESTS PRIM PRIMAL PRIMARY
PRIMATE PRIMATES PRIME PRIMED PRIMER PRIMERS PRIMES PRIMING PRINCE PRINCES PRINCESS PRINT PRINTED
PRINTER PRINTERS PRINTS PRIOR PRIORITY PRIORS PRISM PRISMS PRISON PRISONER PRISONS PRIVACY PRIVATE
PRIVATES PRIZE PRIZED PRIZES PRIZING PRO PROBABLY PROBE PROBED PROBES PROBING PROBLEM PROBLEMS
PROCEED PROCEEDS PROCESS PROCTOR PROCTORS PROD PRODDED PRODIGY PRODS PRODUCE PRODUCES PRODUCT
PRODUCTS PROFILE PROFILES PROFIT PROFITS PROGRAM PROGRAMS PROGRESS PROJECT PROJECTS PROLONG PROLONGS
PROM PROMISE PROMISES PROMOTE PROMOTES PROMPT PROMPTS PROMS PRONE PRONG PRONGED PRONGS PRONOUN
PRONOUNS PROOF PROOFED PROOFS PROP PROPEL PROPELS PROPER PROPERTY PROPHET PROPHETS PROPOSAL PROPOSE
PROPOSES PROPPED PROPS PROS PROSE PROSPER PROSPERS PROTECT PROTECTS PROTEIN PROTEINS PROTEST
PROTESTS PROUD PROUDER PROUDLY PROVE PROVED PROVEN PROVERB PROVERBS PROVES PROVIDE PROVIDES PROVING
PROVOKE PROVOKES PROW PROWESS PROWL PROWLED PROWLS PROWS PROXIES PROXY PRUDE PRUDENT PRUDES PRUNE
PRUNED PRUNES PRUNING PRY PRYING PSALM PSALMS PUB PUBLIC PUBLISH PUBS PUCE PUCK PUCKER PUCKERS PUCKS
PUDDING PUDDINGS PUDDLE PUDDLED PUDDLES PUFF PUFFED PUFFIN PUFFING PUFFINS PUFFS PUG PUGS PULL
PULLED PULLEY PULLEYS PULLING PULLS PULP PULPED PULPING PULPIT PULPITS PULPS PULSE PULSED PULSES
PULSING PUMA PUMAS PUMICE PUMICES PUMMEL PUMMELS PUMP PUMPED PUMPING PUMPKIN PUMPKINS PUMPS PUN
PUNCH PUNCHED PUNCHES PUNDIT PUNDITS PUNGENT PUNISH PUNISHES PUNK PUNKS PUNNED PUNNING PUNS PUNT
PUNTED PUNTING PUNTS PUNY PUP PUPA PUPIL PUPILS PUPPED PUPPET PUPPETS PUPPIES PUPPING PUPPY PUPS
PURCHASE PURE PUREE PUREED PUREES PURELY PURER PUREST PURGE PURGED PURGES PURGING PURIFIES PURIFY
PURITY PURL PURLED PURLING PURLS PURPLE PURPLES PURPOSE PURPOSES PURR PURRED PURRING PURRS PURSE
PURSED PURSES PURSING PURSUE PURSUED PURSUES PURSUIT PURSUITS PUSH PUSHED PUSHER PUSHERS PUSHES
PUSHING PUSHY PUT PUTS PUTT PUTTED PUTTER PUTTERS PUTTIED PUTTIES PUTTING PUTTS PUTTY PUZZLE PUZZLED
PUZZLES PYLON PYLONS PYRAMID PYRAMIDS PYRE PYRES PYTHON PYTHONS
QUACK QUACKED QUACKS QUAD QUADS QUAIL QUAILED QUAILS QUAINT QUAKE QUAKED QUAKES QUAKING QUALIFY
QUALITY QUALM QUALMS QUANTITY QUANTUM QUARREL QUARRELS QUARRIES QUARRY QUART QUARTER QUARTERS
QUARTET QUARTETS QUARTS QUARTZ QUAVER QUAVERS QUAY QUAYS QUEASY QUEEN QUEENED QUEENS QUELL QUELLED
QUELLS QUENCH QUENCHES QUERIED QUERIES QUERY QUEST QUESTED QUESTION QUESTS QUEUE QUEUED QUEUES
QUEUING QUICHE QUICHES QUICK QUICKER QUICKLY QUID QUIDS QUIET QUIETED QUIETER QUIETLY QUIETS QUILL
QUILLS QUILT QUILTED QUILTS QUINCE QUINCES QUIP QUIPS QUIRK QUIRKED QUIRKS QUIRKY QUIT QUITE QUITS
QUIVER QUIVERS QUIZ QUOTA QUOTAS QUOTE QUOTED QUOTES QUOTING
RABBI RABBIS RABBIT RABBITS RABBLE RABBLES RABID RACCOON RACE RACED RACER RACERS RACES RACING RACK
RACKED RACKET RACKETS RACKING RACKS RACY RADAR RADARS RADIAL RADIALS RADIANT RADIATE RADIATES
RADICAL RADICALS RADIO RADIOED RADIOS RADISH RADISHES RADIUS RAFFLE RAFFLED RAFFLES RAFT RAFTED
RAFTER RAFTERS RAFTING RAFTS RAG RAGE RAGED RAGES RAGGED RAGGING RAGING RAGS RAID RAIDED RAIDER
RAIDERS RAIDING RAIDS RAIL RAILED RAILING RAILINGS RAILROAD RAILS RAILWAY RAILWAYS RAIN RAINBOW
RAINBOWS RAINDROP RAINED RAINFALL RAINING RAINS RAINY RAISE RAISED RAISES RAISIN RAISING RAISINS
RAKE RAKED RAKES RAKING RALLIED RALLIES RALLY RAM RAMBLE RAMBLED RAMBLES RAMMED RAMMING RAMP RAMPANT
RAMPART RAMPARTS RAMPS RAMS RAN RANCH RANCHED RANCHER RANCHERS RANCHES RANCID RANDOM RANDOMS RANG
RANGE RANGED RANGER RANGERS RANGES RANGING RANK RANKED RANKING RANKS RANSOM RANSOMS RANT RANTED
RANTING RANTS RAP RAPID RAPIDLY RAPIDS RAPPED RAPPER RAPPERS RAPPING RAPS RAPT RAPTOR RAPTORS
RAPTURE RAPTURES RARE RARED RARELY RARER RARES RAREST RARING RARITIES RARITY RASCAL RASCALS RASH
RASHES RASP RASPED RASPING RASPS RASPY RAT RATE RATED RATES RATHER RATING RATINGS RATIO RATION
RATIONS RATIOS RATS RATTED RATTING RATTLE RATTLED RATTLES RAVAGE RAVAGED RAVAGES RAVE RAVED RAVEN
RAVENED RAVENS RAVES RAVINE RAVINES RAVING RAW RAY RAYON RAYS RAZE RAZED RAZES RAZING RAZOR RAZORS
REACH REACHED REACHES REACT REACTED REACTION REACTS READ READER READERS READIED READIES READILY
READING READINGS READS READY REAL REALITY REALIZE REALIZES REALLY REALM REALMS REALS REAM REAMED
REAMING REAMS REAP REAPED REAPER REAPERS REAPING REAPS REAR REARED REARING REARS REASON REASONS
REBATE REBATED REBATES REBEL REBELS REBOOT REBOOTS REBORN REBOUND REBOUNDS REBUILD REBUILDS REBUKE
REBUKED REBUKES RECALL RECALLS RECAP RECAPS RECEDE RECEDED RECEDES RECEIPT RECEIPTS RECEIVE RECEIVES
RECENT RECENTLY RECESS RECESSES RECIPE RECIPES RECITAL RECITALS RECITE RECITED RECITES RECKON
RECKONS RECLAIM RECLAIMS RECLINE RECLINES RECOIL RECOILS RECORD RECORDS RECOUNT RECOUNTS RECOVER
RECOVERS RECRUIT RECRUITS RECUR RECURS RECYCLE RECYCLES RED REDDER REDDEST REDEEM REDEEMS REDO
REDOES REDOING REDS REDSTART REDUCE REDUCED REDUCES REDWING REDWOOD REDWOODS REED REEDS REEDY REEF
REEFED REEFING REEFS REEK REEKED REEKING REEKS REEL REELED REELING REELS REF REFER REFEREE REFEREES
REFERS REFFED REFFING REFILL REFILLS REFINE REFINED REFINES REFLECT REFLECTS REFLEX REFLEXES REFORM
REFORMS REFRAIN REFRAINS REFRESH REFS REFUGE REFUGEE REFUGEES REFUGES REFUND REFUNDS REFUSAL
REFUSALS REFUSE REFUSED REFUSES REFUTE REFUTED REFUTES REGAIN REGAINS REGAL REGALE REGALED REGALES
REGARD REGARDS REGATTA REGATTAS REGENT REGENTS REGIME REGIMES REGION REGIONAL REGIONS REGRET REGRETS
REGULAR REGULARS REHEAT REHEATS REIGN REIGNED REIGNS REIN REINDEER REINED REINING REINS REJECT
REJECTS REJOICE REJOICES REJOIN REJOINS RELAPSE RELAPSES RELATE RELATED RELATES RELATION RELATIVE
RELAX RELAXED RELAXES RELAY RELAYED RELAYS RELEASE RELEASES RELENT RELENTS RELIABLE RELIANT RELIC
RELICS RELIED RELIEF RELIEFS RELIES RELIEVE RELIEVES RELISH RELISHES RELIVE RELIVED RELIVES RELOAD
RELOADS RELY RELYING REMAIN REMAINS REMAKE REMAKES REMARK REMARKS REMEDIES REMEDY REMEMBER REMIND
REMINDER REMINDS REMIT REMITS REMNANT REMNANTS REMORSE REMOTE REMOTES REMOVAL REMOVALS REMOVE
REMOVED REMOVES RENAME RENAMED RENAMES REND RENDER RENDERS RENDING RENDS RENEW RENEWAL RENEWALS
RENEWED RENEWS RENOWN RENT RENTAL RENTALS RENTED RENTER RENTERS RENTING RENTS REOPEN REOPENS REP
REPAID REPAIR REPAIRS REPAY REPAYS REPEAL REPEALS REPEAT REPEATS REPEL REPELS REPENT REPENTS REPLACE
REPLACES REPLAY REPLAYS REPLICA REPLICAS REPLIED REPLIES REPLY REPORT REPORTS REPOSE REPOSED REPOSES
REPS REPTILE REPTILES REQUEST REQUESTS REQUIRE REQUIRES REREAD REREADS RERUN RERUNS RESCUE RESCUED
RESCUES RESEARCH RESENT RESENTS RESERVE RESERVES RESET RESETS RESIDE RESIDED RESIDENT RESIDES
RESIDUE RESIDUES RESIGN RESIGNS RESIN RESINS RESIST RESISTS RESOLVE RESOLVES RESORT RESORTS RESOUND
RESOUNDS RESOURCE RESPECT RESPECTS RESPITE RESPITES RESPOND RESPONDS RESPONSE REST RESTART RESTARTS
RESTED RESTFUL RESTING RESTLESS RESTORE RESTORES RESTS RESULT RESULTS RESUME RESUMED RESUMES RETAIL
RETAILS RETAIN RETAINS RETAKE RETAKES RETELL RETELLS RETINA RETINAS RETIRE RETIRED RETIRES RETORT
RETORTS RETRACE RETRACES RETRACT RETRACTS RETREAT RETREATS RETRIED RETRIES RETRO RETROS RETRY RETURN
RETURNS REUNION REUNIONS REUNITE REUNITES REUSE REUSED REUSES REUSING REV REVEAL REVEALS REVEL
REVELED REVELS REVENGE REVENGES REVENUE REVENUES REVERE REVERED REVERES REVERIE REVERIES REVERSE
REVERSES REVERT REVERTS REVIEW REVIEWS REVISE REVISED REVISES REVIVAL REVIVALS REVIVE REVIVED
REVIVES REVOKE REVOKED REVOKES REVOLT REVOLTS REVOLVE REVOLVES REVS REVVED REVVING REWARD REWARDS
REWIND REWINDS REWIRE REWIRED REWIRES REWORK REWORKS REWRITE REWRITES RHEA RHEAS RHINO RHINOS
RHUBARB RHUBARBS RHYME RHYMED RHYMES RHYMING RHYTHM RHYTHMS RIB RIBBED RIBBING RIBBON RIBBONS RIBS
RICE RICED RICES RICH RICHER RICHES RICHEST RICHLY RICING RID RIDDING RIDDLE RIDDLED RIDDLES RIDE
RIDER RIDERS RIDES RIDGE RIDGED RIDGES RIDGING RIDING RIDS RIFE RIFF RIFFED RIFFING RIFFS RIFLE
RIFLED RIFLES RIFLING RIFT RIFTED RIFTING RIFTS RIG RIGGED RIGGING RIGHT RIGHTED RIGHTS RIGID RIGS
RILE RILED RILES RILING RILL RILLS RIM RIME RIMED RIMES RIMING RIMMED RIMMING RIMS RIND RINDS RING
RINGED RINGER RINGERS RINGING RINGLET RINGLETS RINGS RINK RINKS RINSE RINSED RINSES RINSING RIOT
RIOTED RIOTING RIOTS RIP RIPE RIPEN RIPENED RIPENS RIPER RIPEST RIPPED RIPPING RIPPLE RIPPLED
RIPPLES RIPS RISE RISEN RISER RISERS RISES RISING RISK RISKED RISKING RISKS RISKY RITE RITES RITUAL
RITUALS RIVAL RIVALED RIVALS RIVER RIVERS RIVET RIVETED RIVETS ROACH ROACHED ROACHES ROAD ROADS
ROADWAY ROADWAYS ROAM ROAMED ROAMING ROAMS ROAN ROANS ROAR ROARED ROARING ROARS ROAST ROASTED ROASTS
ROB ROBBED ROBBER ROBBERS ROBBING ROBE ROBED ROBES ROBIN ROBING ROBINS ROBOT ROBOTS ROBS ROBUST ROCK
ROCKED ROCKER ROCKERS ROCKET ROCKETS ROCKING ROCKS ROCKY ROD RODE RODENT RODENTS RODEO RODEOS RODS
ROE ROES ROGUE ROGUES ROIL ROILED ROILING ROILS ROLE ROLES ROLL ROLLED ROLLER ROLLERS ROLLING ROLLS
ROMANCE ROMANCES ROMANTIC ROMP ROMPED ROMPING ROMPS ROOF ROOFED ROOFING ROOFS ROOFTOP ROOFTOPS ROOK
ROOKED ROOKIE ROOKIES ROOKING ROOKS ROOM ROOMED ROOMING ROOMS ROOMY ROOST ROOSTED ROOSTER ROOSTERS
ROOSTS ROOT ROOTED ROOTING ROOTS ROPE ROPED ROPES ROPING ROSE ROSEBUD ROSEBUDS ROSES ROSIER ROSIEST
ROSTER ROSTERS ROSY ROT ROTA ROTARIES ROTARY ROTAS ROTATE ROTATED ROTATES ROTE ROTOR ROTORS ROTS
ROTTED ROTTEN ROTTING ROUGE ROUGED ROUGES ROUGH ROUGHED ROUGHER ROUGHLY ROUGHS ROUGING ROUND ROUNDED
ROUNDER ROUNDS ROUSE ROUSED ROUSES ROUSING ROUT ROUTE ROUTED ROUTER ROUTERS ROUTES ROUTINE ROUTINES
ROUTING ROUTS ROVE ROVED ROVER ROVERS ROVES ROVING ROW ROWAN ROWANS ROWBOAT ROWBOATS ROWDIES ROWDY
ROWED ROWER ROWERS ROWING ROWS ROYAL ROYALS ROYALTY RUB RUBBED RUBBER RUBBERS RUBBING RUBBISH RUBBLE
RUBIES RUBS RUBY RUCK RUCKED RUCKING RUCKS RUDDER RUDDERS RUDDY RUDE RUDELY RUDER RUDEST RUE RUED
RUEFUL RUES RUFF RUFFED RUFFING RUFFLE RUFFLED RUFFLES RUFFS RUG RUGBY RUGGED RUGS RUIN RUINED RUING
RUINING RUINS RULE RULED RULER RULERS RULES RULING RUM RUMBLE RUMBLED RUMBLES RUMMAGE RUMMAGES RUMOR
RUMORED RUMORS RUMP RUMPLE RUMPLED RUMPLES RUMPS RUMS RUN RUNAWAY RUNAWAYS RUNE RUNES RUNG RUNGS
RUNNER RUNNERS RUNNING RUNNY RUNS RUNT RUNTS RUNWAY RUNWAYS RUPTURE RUPTURES RURAL RUSE RUSES RUSH
RUSHED RUSHES RUSHING RUSSET RUSSETS RUST RUSTED RUSTIC RUSTICS RUSTING RUSTLE RUSTLED RUSTLES RUSTS
RUSTY RUT RUTS RUTTED RUTTING RYE
SABER SABERS SABLE SABLES SAC SACHET SACHETS SACK SACKED SACKING SACKS SACRED SACS SAD SADDEN
SADDENS SADDER SADDEST SADDLE SADDLED SADDLES SADLY SADNESS SAFARI SAFARIS SAFE SAFELY SAFER SAFES
SAFEST SAFETIES SAFETY SAFFRON SAFFRONS SAG SAGA SAGAS SAGE SAGES SAGGED SAGGING SAGS SAID SAIL
SAILBOAT SAILED SAILING SAILINGS SAILOR SAILORS SAILS SAINT SAINTED SAINTS SAKE SALAD SALADS SALAMI
SALAMIS SALARIES SALARY SALE SALES SALINE SALINES SALIVA SALMON SALMONS SALON SALONS SALOON SALOONS
SALSA SALSAS SALT SALTED SALTING SALTS SALTY SALUTE SALUTED SALUTES SALVAGE SALVAGES SALVE SALVED
SALVES SALVING SAME SAMES SAMPLE SAMPLED SAMPLER SAMPLERS SAMPLES SAND SANDAL SANDALS SANDBAR
SANDBARS SANDED SANDER SANDERS SANDING SANDS SANDWICH SANDY SANE SANG SANGS SANITY SANK SAP SAPLING
SAPLINGS SAPPED SAPPHIRE SAPPING SAPS SARCASM SARCASMS SARDINE SARDINES SARI SARIS SASH SASHES SASS
SASSED SASSES SASSING SAT SATCHEL SATCHELS SATE SATED SATES SATIN SATING SATIRE SATIRES SATISFY
SATURDAY
SAUCE SAUCED SAUCER SAUCERS SAUCES SAUCING SAUCY SAUNA SAUNAED SAUNAS SAUNTER SAUNTERS SAUSAGE
SAUSAGES SAVAGE SAVAGED SAVAGES SAVANNA SAVANNAS SAVE SAVED SAVER SAVERS SAVES SAVING SAVOR SAVORED
SAVORIES SAVORS SAVORY SAVVIED SAVVIES SAVVY SAW SAWED SAWING SAWN SAWS SAX SAXES SAY SAYING SAYS
SCAB SCABBED SCABS SCALD SCALDED SCALDS SCALE SCALED SCALES SCALING SCALLOP SCALLOPS SCALP SCALPED
SCALPS SCALY SCAM SCAMMED SCAMP SCAMPER SCAMPERS SCAMPS SCAMS SCAN SCANDAL SCANDALS SCANNED SCANNER
SCANNERS SCANS SCANT SCANTED SCANTS SCAR SCARCE SCARE SCARED SCARES SCARF SCARFED SCARFS SCARING
SCARLET SCARRED SCARS SCARY SCATTER SCATTERS SCENE SCENERY SCENES SCENIC SCENT SCENTED SCENTS
SCHEDULE SCHEME SCHEMED SCHEMES SCHOLAR SCHOLARS SCHOOL SCHOOLS SCIENCE SCIENCES SCISSORS SCOFF
SCOFFED SCOFFS SCOLD SCOLDED SCOLDS SCONE SCONES SCOOP SCOOPED SCOOPS SCOOT SCOOTED SCOOTER SCOOTERS
SCOOTS SCOPE SCOPED SCOPES SCOPING SCORCH SCORCHES SCORE SCORED SCORER SCORERS SCORES SCORING SCORN
SCORNED SCORNS SCOUR SCOURED SCOURGE SCOURGES SCOURS SCOUT SCOUTED SCOUTS SCOWL SCOWLED SCOWLS SCRAM
SCRAMBLE SCRAMS SCRAP SCRAPE SCRAPED SCRAPER SCRAPERS SCRAPES SCRAPS SCRATCH SCRAWL SCRAWLS SCREAM
SCREAMS SCREE SCREECH SCREED SCREEN SCREENS SCREES SCREW SCREWED SCREWS SCRIBBLE SCRIBE SCRIBES
SCRIPT SCRIPTS SCROLL SCROLLS SCRUB SCRUBS SCRUFF SCRUFFS SCUBA SCUBAED SCUBAS SCUD SCUDDED SCUDS
SCUFF SCUFFED SCUFFLE SCUFFLES SCUFFS SCULPT SCULPTS SCUM SCUMMED SCUMS SCURRIES SCURRY SCUTTLE
SCUTTLES SCYTHE SCYTHED SCYTHES SEA SEABED SEABEDS SEABIRD SEABIRDS SEAFOOD SEAGULL SEAGULLS SEAL
SEALED SEALER SEALERS SEALING SEALS SEAM SEAMAN SEAMED SEAMING SEAMS SEAPORT SEAPORTS SEAR SEARCH
SEARCHES SEARED SEARING SEARS SEAS SEASHELL SEASHORE SEASIDE SEASIDES SEASON SEASONAL SEASONS SEAT
SEATED SEATING SEATS SEAWEED SEAWEEDS SEC SECOND SECONDS SECRECY SECRET SECRETS SECS SECT SECTION
SECTIONS SECTOR SECTORS SECTS SECURE SECURED SECURES SEDAN SEDANS SEDATE SEDATED SEDATES SEDGE SEE
SEED SEEDED SEEDING SEEDS SEEDY SEEING SEEK SEEKER SEEKERS SEEKING SEEKS SEEM SEEMED SEEMING SEEMS
SEEN SEEP SEEPED SEEPING SEEPS SEER SEERS SEES SEESAW SEESAWS SEETHE SEETHED SEETHES SEGMENT
SEGMENTS SEIZE SEIZED SEIZES SEIZING SELDOM SELECT SELECTS SELF SELFIE SELFISH SELL SELLER SELLERS
SELLING
SELLS SEMI SEMINAR SEMINARS SEMIS SENATE SENATES SENATOR SENATORS SEND SENDER SENDERS SENDING SENDS
SENIOR SENIORS SENSE SENSED SENSES SENSIBLE SENSING SENSOR SENSORS SENSORY SENT SENTENCE SENTRIES
SENTRY SEPARATE SEPIA SEQUEL SEQUELS SEQUIN SEQUINS SERENE SERF SERFS SERIAL SERIALS SERIES SERIOUS
SERMON SERMONS SERPENT SERPENTS SERUM SERUMS SERVANT SERVANTS SERVE SERVED SERVER SERVERS SERVES
SERVICE SERVICES SERVING SESAME SESAMES SESSION SESSIONS SET SETBACK SETBACKS SETS SETTER SETTERS
SETTING SETTINGS SETTLE SETTLED SETTLER SETTLERS SETTLES SETUP SETUPS SEVEN SEVENS SEVENTH SEVENTHS
SEVENTY SEVER SEVERAL SEVERE SEVERED SEVERS SEW SEWAGE SEWED SEWER SEWERS SEWING SEWN SEWS SHABBY
SHACK SHACKED SHACKLE SHACKLES SHACKS SHADE SHADED SHADES SHADING SHADOW SHADOWS SHADOWY SHADY SHAFT
SHAFTED SHAFTS SHAGGY SHAKE SHAKEN SHAKER SHAKERS SHAKES SHAKING SHAKY SHALE SHALL SHALLOW SHALLOWS
SHAM SHAME SHAMED SHAMES SHAMING SHAMMED SHAMS SHANK SHANKS SHANTIES SHANTY SHAPE SHAPED SHAPES
SHAPING SHARD SHARDS SHARE SHARED SHARES SHARING SHARK SHARKED SHARKS SHARP SHARPED SHARPEN SHARPENS
SHARPER SHARPLY SHARPS SHATTER SHATTERS SHAVE SHAVED SHAVER SHAVERS SHAVES SHAVING SHAWL SHAWLS SHE
SHEAF SHEAR SHEARED SHEARS SHEATH SHEATHS SHED SHEDS SHEEN SHEEP SHEER SHEERED SHEERS SHEET SHEETS
SHELF SHELL SHELLED SHELLS SHELTER SHELTERS SHELVE SHELVED SHELVES SHEPHERD SHERBET SHERBETS SHERIFF
SHERIFFS SHERRIES SHERRY SHIED SHIELD SHIELDS SHIER SHIES SHIEST SHIFT SHIFTED SHIFTS SHIFTY SHIMMER
SHIMMERS SHIN SHINE SHINED SHINES SHINGLE SHINGLES SHINING SHINNED SHINS SHINY SHIP SHIPPED SHIPS
SHIRE SHIRES SHIRK SHIRKED SHIRKS SHIRT SHIRTED SHIRTS SHIVER SHIVERS SHOAL SHOALED SHOALS SHOCK
SHOCKED SHOCKS SHOD SHODDY SHOE SHOES SHONE SHOO SHOOED SHOOING SHOOK SHOOS SHOOT SHOOTS SHOP
SHOPPED SHOPPER SHOPPERS SHOPS SHORE SHORED SHORES SHORING SHORN SHORT SHORTCUT SHORTED SHORTEN
SHORTENS SHORTER SHORTLY SHORTS SHOT SHOTS SHOULD SHOULDER SHOUT SHOUTED SHOUTS SHOVE SHOVED SHOVEL
SHOVELS SHOVES SHOVING SHOW SHOWED SHOWER SHOWERS SHOWING SHOWN SHOWS SHOWY SHRANK SHRED SHREDS
SHREW SHREWD SHREWS SHRIEK SHRIEKS SHRIKE SHRIKES SHRILL SHRILLS SHRIMP SHRIMPS SHRINE SHRINES
SHRINK SHRINKS SHRIVEL SHRIVELS SHROUD SHROUDS SHRUB SHRUBS SHRUG SHRUGS SHRUNK SHUDDER SHUDDERS
SHUFFLE SHUFFLES SHUN SHUNNED SHUNS SHUNT SHUNTED SHUNTS SHUT SHUTS SHUTTER SHUTTERS SHUTTLE
SHUTTLES SHY SHYER SHYEST SHYING SHYLY SHYNESS SIBLING SIBLINGS SICK SICKED SICKER SICKEST SICKING
SICKLE SICKLES SICKLY SICKS SIDE SIDED SIDES SIDEWALK SIDEWAYS SIDING SIDINGS SIEGE SIEGES SIERRA
SIERRAS SIESTA SIESTAS SIEVE SIEVED SIEVES SIEVING SIFT SIFTED SIFTER SIFTERS SIFTING SIFTS SIGH
SIGHED SIGHING SIGHS SIGHT SIGHTED SIGHTS SIGN SIGNAL SIGNALS SIGNED SIGNET SIGNETS SIGNING SIGNS
SILENCE SILENCES SILENT SILENTS SILICON SILICONS SILK SILKEN SILKS SILKY SILL SILLIER SILLIES SILLS
SILLY SILO SILOS SILT SILTED SILTING SILTS SILVER SILVERS SILVERY SIMILAR SIMILE SIMILES SIMMER
SIMMERS SIMPLE SIMPLY SIN SINCE SINCERE SINE SINES SINEW SINEWS SINFUL SING SINGE SINGED SINGER
SINGERS SINGES SINGING SINGLE SINGLED SINGLES SINGS SINK SINKER SINKERS SINKING SINKS SINNED SINNER
SINNERS SINNING SINS SINUS SINUSES SIP SIPHON SIPHONS SIPPED SIPPING SIPS SIR SIRE SIRED SIREN
SIRENS SIRES SIRING SIRS SISKIN SISTER SISTERS SIT SITE SITED SITES SITING SITS SITTER SITTERS
SITTING SIX SIXES SIXTEEN SIXTEENS SIXTH SIXTHS SIXTIES SIXTY SIZE SIZED SIZES SIZING SIZZLE SIZZLED
SIZZLES SKATE SKATED SKATER SKATERS SKATES SKATING SKEIN SKEINS SKELETON SKEPTIC SKEPTICS SKETCH
SKETCHES SKETCHY SKEW SKEWED SKEWER SKEWERS SKEWING SKEWS SKI SKID SKIDDED SKIDS SKIED SKIER SKIERS
SKIES SKIFF SKIFFS SKIING SKILL SKILLED SKILLET SKILLETS SKILLS SKIM SKIMMED SKIMP SKIMPED SKIMPS
SKIMS SKIN SKINNED SKINNY SKINS SKIP SKIPPED SKIPPER SKIPPERS SKIPS SKIRT SKIRTED SKIRTS SKIS SKIT
SKITS SKUA SKUAS SKULK SKULKED SKULKS SKULL SKULLS SKUNK SKUNKED SKUNKS SKY SKYING SKYLARK SKYLARKS
SKYLIGHT SKYLINE SKYLINES SKYWARD SKYWARDS SLAB SLABBED SLABS SLACK SLACKED SLACKEN SLACKENS SLACKS
SLAIN SLALOM SLALOMS SLAM SLAMMED SLAMS SLANDER SLANDERS SLANG SLANT SLANTED SLANTS SLAP SLAPPED
SLAPS SLASH SLASHED SLASHES SLAT SLATE SLATED SLATES SLATING SLATS SLATTED SLAW SLAY SLAYED SLAYER
SLAYERS SLAYING SLAYS SLED SLEDDED SLEDS SLEEK SLEEKED SLEEKS SLEEP SLEEPER SLEEPERS SLEEPS SLEEPY
SLEET SLEETED SLEETS SLEEVE SLEEVED SLEEVES SLEIGH SLEIGHS SLENDER SLEPT SLEUTH SLEUTHS SLEW SLEWED
SLEWING SLEWS SLICE SLICED SLICER SLICERS SLICES SLICING SLICK SLICKED SLICKS SLID SLIDE SLIDER
SLIDERS SLIDES SLIDING SLIGHT SLIGHTS SLIM SLIME SLIMMED SLIMMER SLIMS SLIMY SLING SLINGS SLINK
SLINKS SLIP SLIPPED SLIPPER SLIPPERS SLIPPERY SLIPS SLIT SLITHER SLITHERS SLITS SLIVER SLIVERS SLOB
SLOBBED SLOBS SLOE SLOES SLOG SLOGAN SLOGANS SLOGGED SLOGS SLOOP SLOOPS SLOP SLOPE SLOPED SLOPES
SLOPING SLOPPED SLOPPY SLOPS SLOSH SLOSHED SLOSHES SLOT SLOTH SLOTHS SLOTS SLOTTED SLOUCH SLOUCHES
SLOW SLOWED SLOWER SLOWEST SLOWING SLOWLY SLOWS SLUDGE SLUG SLUGGED SLUGS SLUICE SLUICED SLUICES
SLUM SLUMBER SLUMBERS SLUMMED SLUMP SLUMPED SLUMPS SLUMS SLUNG SLUR SLURP SLURPED SLURPS SLURRED
SLURS SLUSH SLY SLYLY SMACK SMACKED SMACKS SMALL SMALLER SMALLS SMART SMARTED SMARTEN SMARTENS
SMARTER SMARTS SMASH SMASHED SMASHES SMEAR SMEARED SMEARS SMELL SMELLED SMELLS SMELLY SMELT SMELTED
SMELTS SMILE SMILED SMILES SMILEY SMILEYS SMILING SMIRK SMIRKED SMIRKS SMITE SMITES SMITH SMITHS
SMITING SMOCK SMOCKED SMOCKS SMOG SMOGS SMOKE SMOKED SMOKER SMOKERS SMOKES SMOKING SMOKY SMOLDER
SMOLDERS SMOOTH SMOOTHS SMOTHER SMOTHERS SMUDGE SMUDGED SMUDGES SMUG SMUGGLE SMUGGLES SNACK SNACKED
SNACKS SNAG SNAGGED SNAGS SNAIL SNAILED SNAILS SNAKE SNAKED SNAKES SNAKING SNAP SNAPPED SNAPPER
SNAPPERS SNAPPY SNAPS SNARE SNARED SNARES SNARING SNARL SNARLED SNARLS SNATCH SNATCHES SNEAK SNEAKED
SNEAKER SNEAKERS SNEAKS SNEAKY SNEER SNEERED SNEERS SNEEZE SNEEZED SNEEZES SNIDE SNIFF SNIFFED
SNIFFLE SNIFFLES SNIFFS SNIP SNIPE SNIPED SNIPER SNIPERS SNIPES SNIPING SNIPPED SNIPPET SNIPPETS
SNIPS SNITCH SNITCHES SNOB SNOBS SNOOP SNOOPED SNOOPS SNOOZE SNOOZED SNOOZES SNORE SNORED SNORES
SNORING SNORKEL SNORKELS SNORT SNORTED SNORTS SNOUT SNOUTS SNOW SNOWBALL SNOWED SNOWFALL SNOWING
SNOWMAN SNOWS SNOWY SNUB SNUBBED SNUBS SNUFF SNUFFED SNUFFS SNUG SNUGGED SNUGGLE SNUGGLES SNUGLY
SNUGS SO SOAK SOAKED SOAKING SOAKS SOAP SOAPED SOAPING SOAPS SOAPY SOAR SOARED SOARING SOARS SOB
SOBBED SOBBING SOBER SOBERED SOBERS SOBS SOCCER SOCIAL SOCIALS SOCIETY SOCK SOCKED SOCKET SOCKETS
SOCKING SOCKS SOD SODA SODAS SODDEN SODIUM SOFA SOFAS SOFT SOFTEN SOFTENS SOFTER SOFTEST SOFTLY
SOFTNESS SOGGY SOIL SOILED SOILING SOILS SOLACE SOLACED SOLACES SOLAR SOLD SOLDER SOLDERS SOLDIER
SOLDIERS SOLE SOLED SOLELY SOLEMN SOLES SOLID SOLIDS SOLING SOLITARY SOLO SOLOED SOLOING SOLOIST
SOLOISTS SOLOS SOLUTION SOLVE SOLVED SOLVER SOLVERS SOLVES SOLVING SOMBER SOME SOMEBODY SOMEDAY
SOMEHOW SOMEONE SOMEONES SOMEWHAT SON SONAR SONARS SONATA SONATAS SONG SONGBIRD SONGS SONIC SONNET
SONNETS SONS SOON SOONER SOONEST SOOT SOOTHE SOOTHED SOOTHES SOOTY SOP SOPPED SOPPING SOPRANO
SOPRANOS SOPS SORBET SORBETS SORCERY SORDID SORE SORELY SORER SORES SOREST SORREL SORRELS SORROW
SORROWS SORRY SORT SORTED SORTING SORTS SOUGHT SOUL SOULFUL SOULS SOUND SOUNDED SOUNDS SOUP SOUPED
SOUPING SOUPS SOUR SOURCE SOURCED SOURCES SOURED SOURER SOUREST SOURING SOURS SOUTH SOUTHERN
SOUVENIR SOW SOWED SOWING SOWN SOWS SOY SPA SPACE SPACED SPACES SPACING SPADE SPADED SPADES SPADING
SPAM SPAMMED SPAMS SPAN SPANGLE SPANGLES SPANIEL SPANIELS SPANNED SPANNER SPANNERS SPANS SPAR SPARE
SPARED SPARES SPARING SPARK SPARKED SPARKLE SPARKLES SPARKS SPARRED SPARROW SPARROWS SPARS SPARSE
SPAS SPASM SPASMS SPAT SPATE SPATES SPATS SPATTED SPATTER SPATTERS SPATULA SPATULAS SPAWN SPAWNED
SPAWNS SPEAK SPEAKER SPEAKERS SPEAKS SPEAR SPEARED SPEARS SPEC SPECIAL SPECIALS SPECIES SPECIFIC
SPECIFY SPECK SPECKED SPECKLE SPECKLES SPECKS SPECS SPECTRUM SPED SPEECH SPEECHES SPEED SPEEDS
SPEEDY SPELL SPELLED SPELLS SPELT SPEND SPENDS SPENT SPEW SPEWED SPEWING SPEWS SPHERE SPHERES SPHINX
SPHINXES SPICE SPICED SPICES SPICING SPICY SPIDER SPIDERS SPIED SPIES SPIKE SPIKED SPIKES SPIKING
SPIKY SPILL SPILLED SPILLS SPILT SPIN SPINACH SPINAL SPINALS SPINDLE SPINDLES SPINE SPINES SPINNER
SPINNERS SPINS SPINY SPIRAL SPIRALS SPIRE SPIRES SPIRIT SPIRITS SPIT SPITE SPITED SPITES SPITING
SPITS SPITTED SPLASH SPLASHES SPLAT SPLATS SPLAY SPLAYED SPLAYS SPLEEN SPLEENS SPLENDID SPLICE
SPLICED SPLICES SPLINT SPLINTER SPLINTS SPLIT SPLITS SPLOTCH SPOIL SPOILED SPOILS SPOKE SPOKEN
SPOKES SPONGE SPONGED SPONGES SPONGY SPONSOR SPONSORS SPOOF SPOOFED SPOOFS SPOOK SPOOKED SPOOKS
SPOOKY SPOOL SPOOLED SPOOLS SPOON SPOONED SPOONS SPORE SPORED SPORES SPORING SPORT SPORTED SPORTS
SPORTY SPOT SPOTS SPOTTED SPOTTY SPOUSE SPOUSES SPOUT SPOUTED SPOUTS SPRAIN SPRAINS SPRANG SPRAWL
SPRAWLS SPRAY SPRAYED SPRAYS SPREAD SPREADS SPREE SPREED SPREES SPRIG SPRIGS SPRING SPRINGS SPRINKLE
SPRINT SPRINTS SPRITE SPRITES SPROUT SPROUTS SPRUCE SPRUCED SPRUCES SPRUNG SPRY SPUD SPUDS SPUN SPUR
SPURN SPURNED SPURNS SPURRED SPURS SPURT SPURTED SPURTS SPUTTER SPUTTERS SPY SPYING SQUAD SQUADS
SQUALL SQUALLS SQUARE SQUARED SQUARES SQUASH SQUASHES SQUAT SQUATS SQUAWK SQUAWKS SQUEAK SQUEAKS
SQUEAKY SQUEAL SQUEALS SQUEEZE SQUEEZES SQUID SQUIDS SQUINT SQUINTS SQUIRE SQUIRED SQUIRES SQUIRM
SQUIRMS SQUIRREL SQUIRT SQUIRTS STAB STABBED STABLE STABLED STABLES STABS STACK STACKED STACKS
STADIUM STADIUMS STAFF STAFFED STAFFS STAG STAGE STAGED STAGES STAGGER STAGGERS STAGING STAGS STAID
STAIN STAINED STAINS STAIR STAIRS STAIRWAY STAKE STAKED STAKES STAKING STALE STALED STALES STALING
STALK STALKED STALKS STALL STALLED STALLS STAMINA STAMMER STAMMERS STAMP STAMPED STAMPS STANCE
STANCES STAND STANDARD STANDBY STANDS STANK STANZA STANZAS STAPLE STAPLED STAPLER STAPLERS STAPLES
STAR STARCH STARCHES STARDOM STARE STARED STARES STARFISH STARING STARK STARLET STARLETS STARLING
STARLIT STARRED STARRY STARS START STARTED STARTER STARTERS STARTLE STARTLES STARTS STARVE STARVED
STARVES STASH STASHED STASHES STATE STATED STATELY STATES STATIC STATICS STATING STATION STATIONS
STATUE STATUES STATURE STATURES STATUS STATUSES STATUTE STATUTES STAVE STAVED STAVES STAVING STAY
STAYED STAYING STAYS STEAD STEADIES STEADS STEADY STEAK STEAKS STEAL STEALS STEALTH STEAM STEAMED
STEAMER STEAMERS STEAMS STEAMY STEED STEEDS STEEL STEELED STEELS STEEP STEEPED STEEPER STEEPLE
STEEPLES STEEPS STEER STEERED STEERS STELLAR STEM STEMMED STEMS STENCH STENCHES STENCIL STENCILS
STEP STEPPE STEPPED STEPPES STEPS STEREO STEREOS STERILE STERN STERNS STEW STEWARD STEWARDS STEWED
STEWING STEWS STICK STICKER STICKERS STICKIES STICKS STICKY STIES STIFF STIFFED STIFFEN STIFFENS
STIFFER STIFFS STIFLE STIFLED STIFLES STIGMA STIGMAS STILE STILES STILL STILLED STILLER STILLS STILT
STILTED STILTS STING STINGER STINGERS STINGS STINGY STINK STINKS STINT STINTED STINTS STIR STIRRED
STIRRUP STIRRUPS STIRS STITCH STITCHES STOAT STOATS STOCK STOCKED STOCKS STOCKY STOIC STOICS STOKE
STOKED STOKES STOKING STOLE STOLEN STOLES STOMACH STOMP STOMPED STOMPS STONE STONED STONES STONING
STONY STOOD STOOL STOOLS STOOP STOOPED STOOPS STOP STOPPED STOPPER STOPPERS STOPS STORAGE STORE
STORED STORES STORIED STORIES STORING STORK STORKS STORM STORMED STORMS STORMY STORY STOUT STOUTS
STOVE STOVES STOW STOWED STOWING STOWS STRAIGHT STRAIN STRAINS STRAIT STRAITS STRAND STRANDS STRANGE
STRANGER STRAP STRAPS STRATEGY STRATUS STRAW STRAWED STRAWS STRAY STRAYED STRAYS STREAK STREAKS
STREAM STREAMS STREET STREETS STRENGTH STRESS STRESSES STRETCH STREW STREWED STREWN STREWS STRICT
STRIDE STRIDES STRIFE STRIKE STRIKER STRIKERS STRIKES STRING STRINGS STRINGY STRIP STRIPE STRIPED
STRIPES STRIPS STRIVE STRIVES STROBE STROBES STRODE STROKE STROKED STROKES STROLL STROLLS STRONG
STROVE STRUCK STRUGGLE STRUM STRUMS STRUNG STRUT STRUTS STUB STUBBED STUBBLE STUBBORN STUBS STUCCO
STUCCOES STUCK STUD STUDDED STUDENT STUDENTS STUDIED STUDIES STUDIO STUDIOS STUDS STUDY STUFF
STUFFED STUFFS STUFFY STUMBLE STUMBLES STUMP STUMPED STUMPS STUN STUNG STUNNED STUNS STUNT STUNTED
STUNTS STUPOR STUPORS STURDY STUTTER STUTTERS STY STYE STYLE STYLED STYLES STYLING STYLISH STYLUS
STYLUSES SUAVE SUB SUBBED SUBBING SUBDUE SUBDUED SUBDUES SUBJECT SUBJECTS SUBLET SUBLETS SUBLIME
SUBLIMES SUBMIT SUBMITS SUBS SUBSET SUBSETS SUBSIDE SUBSIDES SUBTLE SUBTLY SUBURB SUBURBS SUBWAY
SUBWAYS SUCCEED SUCCEEDS SUCCESS SUCH SUCK SUCKED SUCKING SUCKS SUDDEN SUDDENLY SUDS SUE SUED SUEDE
SUES SUET SUFFER SUFFERS SUFFICE SUFFICES SUFFIX SUFFIXES SUGAR SUGARED SUGARS SUGARY SUGGEST
SUGGESTS SUING SUIT SUITABLE SUITCASE SUITE SUITED SUITES SUITING SUITOR SUITORS SUITS SULK SULKED
SULKIES SULKING SULKS SULKY SULLEN SULTAN SULTANS SULTRY SUM SUMMARY SUMMED SUMMER SUMMERS SUMMING
SUMMIT SUMMITS SUMMON SUMMONS SUMO SUMP SUMPS SUMS SUN SUNBEAM SUNBEAMS SUNBURN SUNBURNS SUNDAE
SUNDAES SUNDAY SUNDER SUNDERS SUNDIAL SUNDIALS SUNDOWN SUNDOWNS SUNDRIES SUNDRY SUNG SUNK SUNKEN
SUNLESS
SUNLIGHT SUNLIT SUNNED SUNNIER SUNNING SUNNY SUNRISE SUNRISES SUNS SUNSET SUNSETS SUNSHINE SUNTAN
SUNTANS SUP SUPER SUPERB SUPERIOR SUPERS SUPPED SUPPER SUPPERS SUPPING SUPPLE SUPPLIES SUPPLY
SUPPORT SUPPORTS SUPPOSE SUPPOSES SUPREME SUPS SURE SURELY SURF SURFACE SURFACES SURFED SURFEIT
SURFEITS SURFER SURFERS SURFING SURFS SURGE SURGED SURGEON SURGEONS SURGERY SURGES SURGING SURLY
SURMISE SURMISES SURNAME SURNAMES SURPASS SURPLUS SURPRISE SURREAL SURROUND SURVEY SURVEYS SURVIVAL
SURVIVE SURVIVES SURVIVOR SUSHI SUSPECT SUSPECTS SUSPEND SUSPENDS SUSTAIN SUSTAINS SWAB SWABBED
SWABS SWAG SWAGGED SWAGGER SWAGGERS SWAGS SWALLOW SWALLOWS SWAM SWAMP SWAMPED SWAMPS SWAMPY SWAN
SWANNED SWANS SWAP SWAPPED SWAPS SWARM SWARMED SWARMS SWAT SWATHE SWATHED SWATHES SWATS SWATTED SWAY
SWAYED SWAYING SWAYS SWEAR SWEARS SWEAT SWEATED SWEATER SWEATERS SWEATS SWEATY SWEEP SWEEPER
SWEEPERS SWEEPS SWEET SWEETEN SWEETENS SWEETER SWEETLY SWEETS SWELL SWELLED SWELLS SWELTER SWELTERS
SWEPT SWERVE SWERVED SWERVES SWIFT SWIFTLY SWIFTS SWIG SWIGGED SWIGS SWILL SWILLED SWILLS SWIM
SWIMMER SWIMMERS SWIMS SWINDLE SWINDLES SWINE SWINES SWING SWINGS SWIPE SWIPED SWIPES SWIPING SWIRL
SWIRLED SWIRLS SWISH SWISHED SWISHES SWITCH SWITCHES SWIVEL SWIVELS SWOLLEN SWOON SWOONED SWOONS
SWOOP SWOOPED SWOOPS SWORD SWORDS SWORE SWORN SWUM SWUNG SYMBOL SYMBOLS SYMPATHY SYMPHONY SYMPTOM
SYMPTOMS SYNC SYNCED SYNCING SYNCS SYNONYM SYNONYMS SYNTAX SYRUP SYRUPS SYSTEM SYSTEMS
TAB TABBED TABBIES TABBING TABBY TABLE TABLED TABLES TABLET TABLETS TABLING TABOO TABOOED TABOOS
TABS TACIT TACK TACKED TACKING TACKLE TACKLED TACKLES TACKS TACKY TACO TACOS TACT TACTFUL TACTIC
TACTICS TAD TADPOLE TADPOLES TADS TAG TAGGED TAGGING TAGS TAIL TAILED TAILING TAILOR TAILORS TAILS
TAILWIND TAINT TAINTED TAINTS TAKE TAKEN TAKER TAKERS TAKES TAKING TALC TALE TALENT TALENTS TALES
TALK TALKED TALKER TALKERS TALKING TALKS TALL TALLER TALLEST TALLIED TALLIES TALLOW TALLY TALON
TALONS TAME TAMED TAMER TAMES TAMEST TAMING TAMPER TAMPERS TAN TANAGER TANAGERS TANDEM TANDEMS TANG
TANGENT TANGENTS TANGLE TANGLED TANGLES TANGO TANGOED TANGOS TANGS TANGY TANK TANKED TANKER TANKERS
TANKING TANKS TANNED TANNER TANNERS TANNING TANS TANTRUM TANTRUMS TAP TAPE TAPED TAPER TAPERED
TAPERS TAPES TAPING TAPIOCA TAPIR TAPIRS TAPPED TAPPING TAPS TAR TARDY TARE TARED TARES TARGET
TARGETS TARIFF TARIFFS TARING TARMAC TARMACS TARN TARNISH TARNS TAROT TAROTS TARP TARPS TARRED
TARRING TARS TART TARTAN TARTANS TARTED TARTING TARTS TASK TASKED TASKING TASKS TASSEL TASSELS TASTE
TASTED TASTER TASTERS TASTES TASTING TASTY TATTOO TATTOOS TAUGHT TAUNT TAUNTED TAUNTS TAUT TAVERN
TAVERNS TAWNY TAX TAXED TAXES TAXI TAXIED TAXIING TAXING TAXIS TEA TEACH TEACHER TEACHERS TEACHES
TEACUP TEACUPS TEAK TEAKS TEAL TEALS TEAM TEAMED TEAMING TEAMS TEAPOT TEAPOTS TEAR TEARED TEARFUL
TEARING TEARS TEARY TEAS TEASE TEASED TEASER TEASERS TEASES TEASING TEASPOON TECH TEDDIES TEDDY
TEDIOUS TEDIUM TEE TEED TEEING TEEM TEEMED TEEMING TEEMS TEEN TEENAGE TEENAGER TEENS TEES TEETER
TEETERS TEETH TEETHED TELL TELLER TELLERS TELLING TELLS TEMP TEMPED TEMPER TEMPERS TEMPEST TEMPESTS
TEMPING TEMPLE TEMPLES TEMPO TEMPOS TEMPS TEMPT TEMPTED TEMPTS TEN TENANT TENANTS TEND TENDED TENDER
TENDERS TENDING TENDON TENDONS TENDRIL TENDRILS TENDS TENET TENETS TENNIS TENOR TENORS TENS TENSE
TENSED TENSER TENSES TENSEST TENSING TENSION TENSIONS TENT TENTED TENTH TENTHS TENTING TENTS TENURE
TENURED TENURES TEPID TERM TERMED TERMINAL TERMING TERMITE TERMITES TERMS TERN TERNS TERRACE
TERRACES TERRAIN TERRAINS TERRIBLE TERRIER TERRIERS TERRIFIC TERRIFY TERROR TERRORS TERSE TEST
TESTED TESTER TESTERS TESTIFY TESTING TESTS TETHER TETHERS TEXT TEXTED TEXTILE TEXTILES TEXTING
TEXTS TEXTURE TEXTURES THAN THANK THANKED THANKFUL THANKS THAT THATCH THATCHES THAW THAWED THAWING
THAWS THE THEATER THEATERS THEE THEFT THEFTS THEIR THEIRS THEM THEME THEMED THEMES THEN THEORIES
THEORY THERAPY THERE THEREBY THERMAL THERMALS THESE THESES THESIS THEY THICK THICKEN THICKENS
THICKER THICKET THICKETS THIEF THIGH THIGHS THIMBLE THIMBLES THIN THINE THING THINGS THINK THINKER
THINKERS THINKS THINNED THINNER THINS THIRD THIRDS THIRST THIRSTS THIRSTY THIRTEEN THIRTIES THIRTY
THIS THISTLE THISTLES THORN THORNS THORNY THOROUGH THOSE THOU THOUGH THOUGHT THOUGHTS THOUSAND
THRASH THRASHES THREAD THREADS THREAT THREATS THREE THREES THRESH THRESHES THREW THRICE THRIFT
THRIFTS THRIFTY THRILL THRILLS THRIVE THRIVED THRIVES THROAT THROATS THROB THROBS THRONE THRONES
THRONG THRONGS THROUGH THROW THROWN THROWS THRUSH THRUSHES THRUST THRUSTS THUD THUDDED THUDS THUG
THUGS THUMB THUMBED THUMBS THUMP THUMPED THUMPS THUNDER THUNDERS THURSDAY THUS THWART THWARTS THY
THYME TIARA
TIARAS TIC TICK TICKED TICKET TICKETS TICKING TICKLE TICKLED TICKLES TICKS TICS TIDAL TIDE TIDED
TIDES TIDIED TIDIER TIDIES TIDIEST TIDING TIDY TIDYING TIE TIED TIER TIERED TIERS TIES TIFF TIFFED
TIFFING TIFFS TIGER TIGERS TIGHT TIGHTEN TIGHTENS TIGHTER TIGHTLY TIGHTS TILE TILED TILES TILING
TILL TILLED TILLER TILLERS TILLING TILLS TILT TILTED TILTING TILTS TIMBER TIMBERS TIMBRE TIMBRES
TIME TIMED TIMELY TIMEOUT TIMEOUTS TIMER TIMERS TIMES TIMID TIMING TIN TINDER TINE TINES TINGE
TINGED TINGES TINGING TINGLE TINGLED TINGLES TINIER TINIEST TINKER TINKERS TINKLE TINKLED TINKLES
TINNED TINNING TINS TINSEL TINSELS TINT TINTED TINTING TINTS TINY TIP TIPPED TIPPER TIPPERS TIPPING
TIPS TIPSY TIPTOE TIPTOED TIPTOES TIRADE TIRADES TIRE TIRED TIRELESS TIRES TIRING TISSUE TISSUES
TITAN TITANS TITLE TITLED TITLES TITLING TO TOAD TOADS TOAST TOASTED TOASTER TOASTERS TOASTIES
TOASTS TOASTY TOBACCO TOBACCOS TODAY TODDLE TODDLED TODDLER TODDLERS TODDLES TOE TOED TOES TOFFEE
TOFFEES TOFU TOGA TOGAED TOGAS TOGETHER TOGGLE TOGGLED TOGGLES TOIL TOILED TOILET TOILETS TOILING
TOILS TOKEN TOKENS TOLD TOLL TOLLED TOLLING TOLLS TOMATO TOMATOES TOMB TOMBED TOMBING TOMBS TOMCAT
TOMCATS TOME TOMES TOMORROW TON TONAL TONE TONED TONER TONERS TONES TONG TONGED TONGING TONGS TONGUE
TONGUED TONGUES TONIC TONICS TONIGHT TONING TONS TONSIL TONSILS TOO TOOK TOOL TOOLBOX TOOLED TOOLING
TOOLS TOOT TOOTED TOOTH TOOTHED TOOTING TOOTS TOP TOPAZ TOPAZES TOPIC TOPICAL TOPICS TOPPED TOPPING
TOPPLE TOPPLED TOPPLES TOPS TOPSOIL TOR TORCH TORCHED TORCHES TORE TORN TORNADO TORPEDO TORQUE
TORQUED TORQUES TORRENT TORRENTS TORRID TORS TORSO TORSOS TORTOISE TORTURE TORTURES TOSS TOSSED
TOSSES TOSSING TOT TOTAL TOTALED TOTALLY TOTALS TOTE TOTED TOTEM TOTEMS TOTES TOTING TOTS TOTTED
TOTTER TOTTERS TOTTING TOUCAN TOUCANS TOUCH TOUCHED TOUCHES TOUCHY TOUGH TOUGHED TOUGHER TOUGHS
TOUPEE TOUPEES TOUR TOURED TOURING TOURIST TOURISTS TOURS TOUT TOUTED TOUTING TOUTS TOW TOWARD
TOWARDS TOWED TOWEL TOWELED TOWELS TOWER TOWERED TOWERS TOWING TOWN TOWNS TOWS TOXIC TOXIN TOXINS
TOY TOYED TOYING TOYS TRACE TRACED TRACER TRACERS TRACES TRACING TRACK TRACKED TRACKER TRACKERS
TRACKS TRACT TRACTOR TRACTORS TRACTS TRADE TRADED TRADER TRADERS TRADES TRADING TRAFFIC TRAFFICS
TRAGEDY TRAGIC TRAIL TRAILED TRAILER TRAILERS TRAILS TRAIN TRAINED TRAINER TRAINERS TRAINS TRAIT
TRAITOR TRAITORS TRAITS TRAM TRAMMED TRAMP TRAMPED TRAMPLE TRAMPLES TRAMPS TRAMS TRANCE TRANCES
TRANSFER TRANSIT TRANSITS TRAP TRAPEZE TRAPEZES TRAPPED TRAPPER TRAPPERS TRAPS TRASH TRASHED TRASHES
TRAUMA TRAUMAS TRAVEL TRAVELER TRAVELS TRAWL TRAWLED TRAWLER TRAWLERS TRAWLS TRAY TRAYS TREACLE
TREAD TREADS TREASON TREASURE TREAT TREATED TREATIES TREATS TREATY TREBLE TREBLED TREBLES TREE TREED
TREEING TREES TREETOP TREETOPS TREK TREKKED TREKS TRELLIS TREMBLE TREMBLES TREMOR TREMORS TRENCH
TRENCHES TREND TRENDED TRENDIES TRENDS TRENDY TRESTLE TRESTLES TRIAD TRIADS TRIAL TRIALED TRIALS
TRIANGLE TRIBAL TRIBE TRIBES TRIBUTE TRIBUTES TRICK TRICKED TRICKLE TRICKLES TRICKS TRICKY TRIDENT
TRIDENTS TRIED TRIES TRIFLE TRIFLED TRIFLES TRIGGER TRIGGERS TRILL TRILLED TRILLS TRILOGY TRIM
TRIMMED TRIMS TRINKET TRINKETS TRIO TRIOS TRIP TRIPE TRIPLE TRIPLED TRIPLES TRIPLET TRIPLETS TRIPOD
TRIPODS TRIPPED TRIPS TRITE TRIUMPH TRIUMPHS TRIVIA TRIVIAL TROD TRODDEN TROLL TROLLED TROLLEY
TROLLEYS TROLLS TROOP TROOPED TROOPER TROOPERS TROOPS TROPE TROPES TROPHIES TROPHY TROPIC TROPICAL
TROPICS TROT TROTS TROTTED TROUBLE TROUBLES TROUGH TROUGHS TROUPE TROUPED TROUPES TROUSERS TROUT
TROUTS TROVE TROVES TROWEL TROWELS TRUANT TRUANTS TRUCE TRUCES TRUCK TRUCKED TRUCKS TRUDGE TRUDGED
TRUDGES TRUE TRUED TRUER TRUES TRUEST TRUFFLE TRUFFLES TRUING TRULY TRUMPET TRUMPETS TRUNDLE
TRUNDLES TRUNK TRUNKS TRUSS TRUSSED TRUSSES TRUST TRUSTED TRUSTEE TRUSTEES TRUSTIES TRUSTS TRUSTY
TRUTH TRUTHS TRY TRYING TSUNAMI TSUNAMIS TUB TUBA TUBAS TUBE TUBED TUBER TUBERS TUBES TUBING TUBS
TUCK TUCKED TUCKING TUCKS TUESDAY TUFT TUFTED TUFTING TUFTS TUG TUGGED TUGGING TUGS TUITION TULIP
TULIPS
TUMBLE TUMBLED TUMBLER TUMBLERS TUMBLES TUMMIES TUMMY TUMULT TUMULTS TUN TUNA TUNAS TUNDRA TUNDRAS
TUNE TUNED TUNEFUL TUNER TUNERS TUNES TUNIC TUNICS TUNING TUNNEL TUNNELS TUNS TURBAN TURBANS TURBINE
TURBINES TURBO TURBOS TUREEN TUREENS TURF TURFED TURFING TURFS TURKEY TURKEYS TURMOIL TURMOILS TURN
TURNED TURNER TURNERS TURNING TURNIP TURNIPS TURNS TURRET TURRETS TURTLE TURTLES TUSK TUSKED TUSKS
TUSSLE TUSSLED TUSSLES TUTOR TUTORED TUTORS TUTU TUTUS TUXEDO TUXEDOS TWANG TWANGED TWANGS TWEAK
TWEAKED TWEAKS TWEED TWEEDS TWEET TWEETED TWEETS TWELFTH TWELFTHS TWELVE TWELVES TWENTIES TWENTY
TWICE TWIDDLE TWIDDLES TWIG TWIGGED TWIGS TWILIGHT TWIN TWINE TWINED TWINES TWINGE TWINGED TWINGES
TWINING TWINKLE TWINKLES TWINNED TWINS TWIRL TWIRLED TWIRLS TWIST TWISTED TWISTER TWISTERS TWISTS
TWIT TWITCH TWITCHES TWITS TWITTED TWITTER TWITTERS TWO TWOS TYCOON TYCOONS TYING TYKE TYKES TYPE
TYPED TYPES TYPHOON TYPHOONS TYPICAL TYPING TYPIST TYPISTS TYPO TYPOS TYRANNY TYRANT TYRANTS
UDDER UDDERS UGH UGLIER UGLIEST UGLY UH UKULELE UKULELES ULCER ULCERS ULNA ULTIMATE ULTRA ULTRAS UM
UMBRELLA UMPIRE UMPIRED UMPIRES UNABLE UNAWARE UNAWARES UNBOLT UNBOLTS UNCANNY UNCLE UNCLEAR UNCLES
UNCOMMON UNCORK UNCORKS UNCOVER UNCOVERS UNCUT UNDER UNDERGO UNDID UNDO UNDOES UNDOING UNDONE UNDUE
UNDULY UNEARTH UNEARTHS UNEASE UNEASY UNEQUAL UNEVEN UNFAIR UNFIT UNFITS UNFOLD UNFOLDS UNFURL
UNFURLS UNHAPPY UNHEARD UNHOOK UNHOOKS UNICORN UNICORNS UNIFIED UNIFIES UNIFORM UNIFORMS UNIFY UNION
UNIONS UNIQUE UNISON UNIT UNITE UNITED UNITES UNITIES UNITING UNITS UNITY UNIVERSE UNJUST UNKIND
UNKNOWN UNKNOWNS UNLEASH UNLESS UNLIKE UNLIKELY UNLIT UNLOAD UNLOADS UNLOCK UNLOCKS UNLUCKY UNMASK
UNMASKS UNPACK UNPACKS UNPAID UNPLUG UNPLUGS UNRAVEL UNRAVELS UNREAD UNREAL UNREST UNRIPE UNROLL
UNROLLS UNRULY UNSAFE UNSAID UNSEAT UNSEATS UNSEEN UNSUNG UNSURE UNTAMED UNTIDY UNTIE UNTIED UNTIES
UNTIL UNTO UNTOLD UNTRUE UNUSED UNUSUAL UNVEIL UNVEILS UNWELL UNWIND UNWINDS UNWISE UNWRAP UNWRAPS
UNZIP UNZIPS UP UPBEAT UPBEATS UPDATE UPDATED UPDATES UPEND UPENDED UPENDS UPGRADE UPGRADES UPHELD
UPHILL UPHILLS UPHOLD UPHOLDS UPKEEP UPLAND UPLANDS UPLIFT UPLIFTS UPLOAD UPLOADS UPON UPPED UPPER
UPPERS UPRIGHT UPRIGHTS UPROAR UPROARS UPROOT UPROOTS UPS UPSET UPSETS UPSHOT UPSHOTS UPSIDE UPSIDES
UPSTAGE UPSTAGES UPSTAIRS UPSTART UPSTARTS UPTAKE UPTAKES UPTOWN UPTURN UPTURNS UPWARD UPWARDS URBAN
URCHIN URCHINS URGE URGED URGENCY URGENT URGES URGING URN URNS US USABLE USAGE USAGES USE USED
USEFUL USELESS USER USERS USES USHER USHERED USHERS USING USUAL USUALLY UTENSIL UTENSILS UTILITY
UTMOST UTOPIA UTOPIAS UTTER UTTERED UTTERLY UTTERS
VACANCY VACANT VACATE VACATED VACATES VACATION VACCINE VACCINES VACUUM VACUUMS VAGUE VAGUELY VAIN
VAINLY VALE VALES VALET VALETED VALETS VALIANT VALID VALLEY VALLEYS VALOR VALUABLE VALUE VALUED
VALUES VALUING VALVE VALVED VALVES VALVING VAMP VAMPED VAMPING VAMPIRE VAMPIRES VAMPS VAN VANDAL
VANDALS VANE VANES VANILLA VANILLAS VANISH VANISHES VANITIES VANITY VANNED VANNING VANS VANTAGE
VANTAGES VAPOR VAPORS VARIANT VARIANTS VARIED VARIES VARIETY VARIOUS VARNISH VARY VARYING VASE VASES
VAST VASTLY VASTS VAT VATS VATTED VATTING VAULT VAULTED VAULTS VEAL VEER VEERED VEERING VEERS VEG
VEGAN VEGANS VEGGED VEGGING VEHICLE VEHICLES VEIL VEILED VEILING VEILS VEIN VEINED VEINING VEINS
VELVET VELVETY VEND VENDED VENDING VENDOR VENDORS VENDS VENEER VENEERS VENISON VENOM VENT VENTED
VENTING VENTS VENTURE VENTURES VENUE VENUES VERANDA VERANDAS VERB VERBAL VERBALS VERBS VERDANT
VERDICT VERDICTS VERGE VERGED VERGES VERGING VERIFIES VERIFY VERMIN VERNAL VERSE VERSED VERSES
VERSING VERSION VERSIONS VERSUS VERTEX VERTEXES VERTICAL VERTIGO VERVE VERY VESSEL VESSELS VEST
VESTED VESTING VESTS VET VETERAN VETERANS VETO VETOED VETOES VETOING VETS VETTED VETTING VEX VEXED
VEXES VEXING VIA VIABLE VIAL VIALS VIBE VIBES VIBRANT VIBRATE VIBRATES VICAR VICARS VICE VICED VICES
VICING VICINITY VICIOUS VICTIM VICTIMS VICTOR VICTORS VICTORY VIDEO VIDEOED VIDEOS VIE VIED VIES
VIEW VIEWED VIEWER VIEWERS VIEWING VIEWS VIGIL VIGILS VIGOR VILE VILLA VILLAGE VILLAGES VILLAIN
VILLAINS VILLAS VIM VINE VINEGAR VINES VINEYARD VINTAGE VINTAGES VINYL VINYLS VIOLA VIOLAS VIOLENCE
VIOLENT VIOLET VIOLETS VIOLIN VIOLINS VIPER VIPERS VIRAL VIREO VIREOS VIRTUAL VIRTUE VIRTUES VIRUS
VIRUSES VISA
VISAED VISAING VISAS VISE VISED VISES VISIBLE VISING VISION VISIONS VISIT VISITED VISITOR VISITORS
VISITS VISOR VISORS VISTA VISTAS VISUAL VISUALS VITAL VITALS VITAMIN VITAMINS VIVID VIXEN VIXENS
VOCAL VOCALS VODKA VODKAS VOGUE VOGUES VOICE VOICED VOICES VOICING VOID VOIDED VOIDING VOIDS VOLCANO
VOLE VOLES VOLLEY VOLLEYS VOLT VOLTAGE VOLTAGES VOLTS VOLUME VOLUMES VORTEX VORTEXES VOTE VOTED
VOTER VOTERS VOTES VOTING VOUCH VOUCHED VOUCHER VOUCHERS VOUCHES VOW VOWED VOWEL VOWELS VOWING VOWS
VOYAGE VOYAGED VOYAGER VOYAGERS VOYAGES VULGAR VULTURE VULTURES
WACKY WAD WADDED WADDING WADDLE WADDLED WADDLES WADE WADED WADER WADERS WADES WADING WADS WAFER
WAFERS WAFFLE WAFFLED WAFFLES WAFT WAFTED WAFTING WAFTS WAG WAGE WAGED WAGER WAGERED WAGERS WAGES
WAGGED WAGGING WAGGLE WAGGLED WAGGLES WAGING WAGON WAGONS WAGS WAGTAIL WAGTAILS WAIF WAIFS WAIL
WAILED WAILING WAILS WAIST WAISTS WAIT WAITED WAITER WAITERS WAITING WAITS WAIVE WAIVED WAIVER
WAIVERS WAIVES WAIVING WAKE WAKED WAKEN WAKENED WAKENS WAKES WAKING WALK WALKED WALKER WALKERS
WALKING WALKS WALKWAY WALKWAYS WALL WALLED WALLET WALLETS WALLING WALLOP WALLOPS WALLOW WALLOWS
WALLS WALNUT WALNUTS WALRUS WALRUSES WALTZ WALTZED WALTZES WAN WAND WANDER WANDERER WANDERS WANDS
WANE WANED WANES WANING WANT WANTED WANTING WANTON WANTONS WANTS WAR WARBLE WARBLED WARBLER WARBLERS
WARBLES WARD WARDED WARDEN WARDENS WARDING WARDROBE WARDS WARE WARES WARFARE WARILY WARLOCK WARLOCKS
WARM WARMED WARMER WARMEST WARMING WARMLY WARMS WARMTH WARN WARNED WARNING WARNINGS WARNS WARP
WARPED WARPING WARPS WARRANT WARRANTS WARRED WARREN WARRENS WARRING WARRIOR WARRIORS WARS WART
WARTHOG WARTHOGS WARTS WARY WAS WASH WASHED WASHER WASHERS WASHES WASHING WASP WASPS WASTAGE WASTE
WASTED WASTER WASTERS WASTES WASTING WATCH WATCHED WATCHER WATCHERS WATCHES WATER WATERED WATERS
WATERWAY WATERY WATT WATTS WAVE WAVED WAVER WAVERED WAVERS WAVES WAVING WAVY WAX WAXED WAXES WAXING
WAXWING WAXWINGS WAXY WAY WAYS WAYSIDE WAYSIDES WAYWARD WE WEAK WEAKEN WEAKENS WEAKER WEAKEST WEAKLY
WEAKNESS WEALTH WEALTHY WEAN WEANED WEANING WEANS WEAPON WEAPONS WEAR WEARER WEARERS WEARIED WEARIES
WEARING WEARS WEARY WEASEL WEASELS WEATHER WEATHERS WEAVE WEAVED WEAVER WEAVERS WEAVES WEAVING WEB
WEBBED WEBBING WEBS WEBSITE WEBSITES WED WEDDED WEDDING WEDDINGS WEDGE WEDGED WEDGES WEDGING WEDS
WEE WEED WEEDED WEEDING WEEDS WEEDY WEEING WEEK WEEKDAY WEEKDAYS WEEKEND WEEKENDS WEEKLIES WEEKLY
WEEKS WEEP WEEPING WEEPS WEES WEEVIL WEEVILS WEIGH WEIGHED WEIGHS WEIGHT WEIGHTS WEIGHTY WEIR WEIRD
WEIRS WELCOME WELCOMES WELD WELDED WELDER WELDERS WELDING WELDS WELFARE WELL WELLED WELLING WELLS
WELT WELTED WELTING WELTS WEND WENDED WENDING WENDS WENT WEPT WERE WEST WESTERN WESTERNS WESTWARD
WET WETLAND WETLANDS WETS WETTER WETTEST WETTING WHACK WHACKED WHACKS WHALE WHALED WHALER WHALERS
WHALES WHALING WHAM WHAMMED WHAMS WHARF WHAT WHATEVER WHATS WHEAT WHEEL WHEELED WHEELS WHEEZE
WHEEZED WHEEZES WHEN WHENCE WHENEVER WHENS WHERE WHEREAS WHERES WHEREVER WHET WHETHER WHETS WHETTED
WHEY WHICH WHIFF WHIFFED WHIFFS WHILE WHILED WHILES WHILING WHIM WHIMPER WHIMPERS WHIMS WHIMSIES
WHIMSY WHINE WHINED WHINES WHINING WHINNIES WHINNY WHIP WHIPPED WHIPS WHIR WHIRL WHIRLED WHIRLS
WHIRRED WHIRS WHISK WHISKED WHISKER WHISKERS WHISKS WHISKY WHISPER WHISPERS WHISTLE WHISTLES WHIT
WHITE WHITED WHITER WHITES WHITEST WHITING WHITS WHITTLE WHITTLES WHIZ WHIZZED WHO WHOA WHOEVER
WHOLE WHOLES WHOLLY WHOM WHOOP WHOOPED WHOOPS WHOSE WHY WICK WICKED WICKER WICKERS WICKET WICKETS
WICKS WIDE WIDELY WIDEN WIDENED WIDENS WIDER WIDEST WIDGET WIDGETS WIDOW WIDOWED WIDOWS WIDTH WIDTHS
WIELD WIELDED WIELDS WIFE WIG WIGGED WIGGING WIGGLE WIGGLED WIGGLES WIGS WIGWAM WIGWAMS WIKI WIKIS
WILD WILDCAT WILDCATS WILDER WILDEST WILDLIFE WILDLY WILDS WILE WILED WILES WILING WILL WILLED
WILLING WILLOW WILLOWS WILLS WILT WILTED WILTING WILTS WILY WIMP WIMPED WIMPING WIMPS WIN WINCE
WINCED WINCES WINCH WINCHED WINCHES WINCING WIND WINDED WINDIER WINDING WINDMILL WINDOW WINDOWS
WINDS WINDY WINE WINED WINERIES WINERY WINES WING WINGED WINGER WINGERS WINGING WINGS WINGSPAN
WINING WINK WINKED WINKING WINKS WINNER WINNERS WINNING WINNINGS WINS WINSOME WINTER WINTERS WINTRY
WIPE WIPED WIPER WIPERS WIPES WIPING WIRE WIRED WIRELESS WIRES WIRING WIRY WISDOM WISE WISED WISELY
WISER WISES WISEST WISH WISHED WISHES WISHFUL WISHING WISING WISP WISPS WISPY WISTFUL WIT WITCH
WITCHED WITCHES WITH WITHED WITHER WITHERS WITHIN WITHING WITHOUT WITNESS WITS WITTED WITTING WITTY
WIZARD WIZARDS WOBBLE WOBBLED WOBBLES WOBBLY WOE WOEFUL WOES WOK WOKE WOKEN WOKS WOLF WOLFED WOLFING
WOLFS WOLVES WOMAN WOMB WOMBAT WOMBATS WOMBS WOMEN WON WONDER WONDERS WOO WOOD WOODED WOODEN WOODIES
WOODLAND WOODS WOODWIND WOODY WOOED WOOF WOOFED WOOFER WOOFERS WOOFING WOOFS WOOING WOOL WOOLEN
WOOLENS WOOLLIES WOOLLY WOOS WORD WORDED WORDING WORDS WORDY WORE WORK WORKDAY WORKDAYS WORKED
WORKER WORKERS WORKING WORKMAN WORKOUT WORKOUTS WORKS WORKSHOP WORLD WORLDLY WORLDS WORM WORMED
WORMING WORMS WORN WORRIED WORRIES WORRY WORSE WORSEN WORSENS WORSHIP WORSHIPS WORST WORSTED WORSTS
WORTH WORTHIES WORTHY WOULD WOULDS WOUND WOUNDED WOUNDS WOVE WOVEN WOW WOWED WOWING WOWS WRAITH
WRAITHS WRANGLE WRANGLES WRAP WRAPPED WRAPPER WRAPPERS WRAPS WRATH WREAK WREAKED WREAKS WREATH
WREATHE WREATHES WREATHS WRECK WRECKED WRECKS WREN WRENCH WRENCHES WRENS WREST WRESTED WRESTLE
WRESTLES WRESTS WRETCH WRETCHES WRIGGLE WRIGGLES WRING WRINGS WRINKLE WRINKLES WRIST WRISTS WRIT
WRITE WRITER WRITERS WRITES WRITHE WRITHED WRITHES WRITING WRITINGS WRITS WRITTEN WRONG WRONGED
WRONGS WROTE WROUGHT WRUNG WRY
YACHT YACHTED YACHTS YAK YAKKED YAKKING YAKS YAM YAMMER YAMMERS YAMS YANK YANKED YANKING YANKS YAP
YAPPED YAPPING YAPS YARD YARDS YARN YARNS YAW YAWED YAWING YAWN YAWNED YAWNING YAWNS YAWS YAY YEA
YEAH
YEAHS YEAR YEARLIES YEARLY YEARN YEARNED YEARNING YEARNS YEARS YEAS YEAST YEASTS YELL YELLED YELLING
YELLOW YELLOWS YELLS YELP YELPED YELPING YELPS YEN YENS YEP YEPS YES YESES YESSED YESSING YET YETI
YETIS YEW YEWS YIELD YIELDED YIELDS YIN YIP YIPPED YIPPING YIPS YODEL YODELED YODELS YOGA YOGI YOGIS
YOGURT YOGURTS YOKE YOKED YOKES YOKING YOLK YOLKED YOLKS YON YONDER YORE YOU YOUNG YOUNGER YOUR
YOURS YOURSELF YOUTH YOUTHFUL YOUTHS YOWL YOWLED YOWLING YOWLS YUCK YULE YUM YUMMY YURT YURTS
ZANIES ZANY ZAP ZAPPED ZAPPING ZAPS ZEAL ZEALOT ZEALOTS ZEALOUS ZEBRA ZEBRAS ZED ZEDS ZEN ZENITH
ZENITHS ZENNED ZENS ZERO ZEROED ZEROES ZEROING ZEROS ZEST ZESTS ZESTY ZIGZAG ZIGZAGS ZINC ZINCS ZING
ZINGED ZINGING ZINGS ZIP ZIPPED ZIPPER ZIPPERS ZIPPING ZIPS ZITHER ZITHERS ZODIAC ZODIACS ZOMBIE
ZOMBIES ZONE ZONED ZONES ZONING ZOO ZOOLOGY ZOOM ZOOMED ZOOMING ZOOMS ZOOS
