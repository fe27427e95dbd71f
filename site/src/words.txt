A ABANDON ABANDONS ABATE ABATED ABATES ABATING ABBEY ABBEYS ABET ABETS ABETTING ABIDE ABIDES ABIDING
ABILITY ABLAZE ABLE ABLER ABLEST ABLY ABOARD ABODE ABODES ABOUND ABOUNDED ABOUNDS ABOUT ABOVE ABROAD
ABRUPT ABSENCE ABSENCES ABSENT ABSENTS ABSOLUTE ABSORB ABSORBED ABSORBS ABSTRACT ABSURD ABUSE ABUSED
ABUSES ABUSING ABUT ABUTS ABUTTING ABYSS ABYSSES ACADEMY ACCENT ACCENTED ACCENTS ACCEPT ACCEPTED
ACCEPTS ACCESS ACCESSED ACCESSES ACCIDENT ACCORD ACCORDED ACCORDS ACCOUNT ACCOUNTS ACCURATE ACCUSE
ACCUSED ACCUSES ACCUSING ACE ACED ACES ACHE ACHED ACHES ACHIEVE ACHIEVED ACHIEVES ACHING ACHY ACID
ACIDS ACING ACME ACMES ACNE ACORN ACORNS ACQUIRE ACQUIRED ACQUIRES ACRE ACRES ACRID ACROBAT ACROBATS
ACROSS ACT ACTED ACTING ACTION ACTIONS ACTIVE ACTIVES ACTOR ACTORS ACTRESS ACTS ACTUAL ACTUALLY
ACUTE ACUTES AD ADAGE ADAGES ADAPT ADAPTED ADAPTING ADAPTS ADD ADDED ADDER ADDERS ADDING ADDITION
ADDRESS ADDS ADEPT ADEPTS ADHERE ADHERED ADHERES ADHERING ADJUST ADJUSTED ADJUSTS ADMIRAL ADMIRALS
ADMIRE ADMIRED ADMIRES ADMIRING ADMIT ADMITS ADMITTED ADO ADOBE ADOBES ADOPT ADOPTED ADOPTING ADOPTS
ADORE ADORED ADORES ADORING ADORN ADORNED ADORNING ADORNS ADRIFT ADS ADULT ADULTS ADVANCE ADVANCED
ADVANCES ADVENT ADVENTS ADVERB ADVERBS ADVERSE ADVICE ADVISE ADVISED ADVISES ADVISING AERIAL AERIALS
AFAR AFFAIR AFFAIRS AFFECT AFFECTED AFFECTS AFFIRM AFFIRMED AFFIRMS AFFORD AFFORDED AFFORDS AFIELD
AFLAME AFLOAT AFOOT AFRAID AFT AFTER AFTERS AGAIN AGAINST AGE AGED AGENCIES AGENCY AGENDA AGENDAS
AGENT AGENTS AGES AGILE AGING AGLOW AGO AGONIES AGONY AGREE AGREED AGREEING AGREES AH AHA AHEAD AHEM
AHOY AID AIDE AIDED AIDES AIDING AIDS AIL AILED AILING AILS AIM AIMED AIMING AIMS AIR AIRBORNE
AIRCRAFT AIRED AIRIER AIRIEST AIRING AIRLINE AIRLINES AIRPLANE AIRPORT AIRPORTS AIRS AIRSHIP
AIRSHIPS AIRWAY AIRWAYS AIRY AISLE AISLES AJAR AKIN ALARM ALARMED ALARMING ALARMS ALAS ALBUM ALBUMS
ALCHEMY ALCOHOL ALCOHOLS ALCOVE ALCOVES ALDER ALDERS ALE ALERT ALERTED ALERTING ALERTS ALES ALGA
ALGAE ALGEBRA ALGEBRAS ALIAS ALIASED ALIASES ALIBI ALIBIED ALIBIS ALIEN ALIENED ALIENS ALIGHT
ALIGHTED ALIGHTS ALIGN ALIGNED ALIGNING ALIGNS ALIKE ALIVE ALL ALLEGE ALLEGED ALLEGES ALLEGING
ALLERGY ALLEY ALLEYS ALLIED ALLIES ALLOT ALLOTS ALLOTTED ALLOW ALLOWED ALLOWING ALLOWS ALLOY ALLOYED
ALLOYS ALLURE ALLURED ALLURES ALLURING ALLY ALLYING ALMOND ALMONDS ALMOST ALMS ALOE ALOES ALOFT
ALONE ALONG ALOOF ALOUD ALP ALPHA ALPHABET ALPHAS ALPINE ALPINES ALPS ALREADY ALSO ALTAR ALTARS
ALTER ALTERED ALTERING ALTERS ALTHOUGH ALTITUDE ALTO ALTOS ALWAYS AM AMASS AMASSED AMASSES AMASSING
AMATEUR AMATEURS AMAZE AMAZED AMAZES AMAZING AMAZON AMAZONS AMBER AMBIENT AMBITION AMBLE AMBLED
AMBLES AMBLING AMBUSH AMBUSHED AMBUSHES AMEN AMEND AMENDED AMENDING AMENDS AMID AMISS AMMO AMOK
AMONG AMOUNT AMOUNTED AMOUNTS AMP AMPLE AMPLIFY AMPS AMULET AMULETS AMUSE AMUSED AMUSES AMUSING AN
ANALYST ANALYSTS ANATOMY ANCHOR ANCHORED ANCHORS ANCIENT ANCIENTS AND ANEW ANGEL ANGELS ANGER
ANGERED ANGERING ANGERS ANGLE ANGLED ANGLER ANGLERS ANGLES ANGLING ANGRIER ANGRY ANGUISH ANIMAL
ANIMALS ANIMATE ANIMATED ANIMATES ANKLE ANKLES ANNEX ANNEXED ANNEXES ANNEXING ANNOY ANNOYED ANNOYING
ANNOYS ANNUAL ANNUALS ANOINT ANOINTED ANOINTS ANOTHER ANSWER ANSWERED ANSWERS ANT ANTE ANTED ANTENNA
ANTENNAS ANTES ANTHEM ANTHEMS ANTI ANTIC ANTICS ANTIQUE ANTIQUES ANTIS ANTLER ANTLERS ANTS ANVIL
ANVILS ANXIETY ANXIOUS ANY ANYBODY ANYHOW ANYMORE ANYONE ANYTHING ANYWAY ANYWAYS ANYWHERE APART
APATHY APE APED APES APEX APEXES APING APOLOGY APP APPAREL APPARELS APPEAL APPEALED APPEALS APPEAR
APPEARED APPEARS APPLAUD APPLAUDS APPLAUSE APPLE APPLES APPLIED APPLIES APPLY APPLYING APPOINT
APPOINTS APPROACH APPROVE APPROVED APPROVES APPS APRICOT APRICOTS APRIL APRON APRONS APT AQUA
AQUARIUM AQUAS AQUATIC AQUATICS ARBOR ARBORS ARC ARCADE ARCADES ARCANE ARCED ARCH ARCHED ARCHER
ARCHERS ARCHES ARCHING ARCHIVE ARCHIVED ARCHIVES ARCHWAY ARCHWAYS ARCING ARCS ARCTIC ARCTICS ARDENT
ARE AREA AREAS ARENA ARENAS ARES ARGUE ARGUED ARGUES ARGUING ARGUMENT ARIA ARIAS ARID ARISE ARISES
ARISING ARK ARKS ARM ARMADA ARMADAS ARMED ARMFUL ARMFULS ARMIES ARMING ARMOR ARMORED ARMORS ARMPIT
ARMPITS ARMS ARMY AROMA AROMAS AROSE AROUND AROUSE AROUSED AROUSES ARRANGE ARRANGED ARRANGES ARRAY
ARRAYED ARRAYS ARREST ARRESTED ARRESTS ARRIVAL ARRIVALS ARRIVE ARRIVED ARRIVES ARRIVING ARROW ARROWS
ARSON ART ARTERIES ARTERY ARTFUL ARTICLE ARTICLES ARTISAN ARTISANS ARTIST ARTISTS ARTS ARTWORK
ARTWORKS ARTY AS ASCEND ASCENDED ASCENDS ASCENT ASCENTS ASH ASHAMED ASHED ASHEN ASHES ASHING ASHORE
ASHY ASIDE ASIDES ASK ASKED ASKING ASKS ASLEEP ASP ASPECT ASPECTS ASPEN ASPENS ASPHALT ASPHALTS
ASPIRE ASPIRED ASPIRES ASPIRING ASPS ASSEMBLE ASSENT ASSENTED ASSENTS ASSERT ASSERTED ASSERTS ASSESS
ASSESSED ASSESSES ASSET ASSETS ASSIGN ASSIGNED ASSIGNS ASSIST ASSISTED ASSISTS ASSUME ASSUMED
ASSUMES ASSUMING ASSURE ASSURED ASSURES ASSURING ASTER ASTERN ASTERS ASTHMA ASTRAL ASTRAY ASTUTE AT
ATE ATHLETE ATHLETES ATLAS ATLASES ATOLL ATOLLS ATOM ATOMS ATONE ATONED ATONES ATONING ATOP ATTACH
ATTACHED ATTACHES ATTACK ATTACKED ATTACKS ATTAIN ATTAINED ATTAINS ATTEMPT ATTEMPTS ATTEND ATTENDED
ATTENDS ATTEST ATTESTED ATTESTS ATTIC ATTICS ATTIRE ATTIRED ATTIRES ATTITUDE ATTRACT ATTRACTS AUBURN
AUCTION AUCTIONS AUDIENCE AUDIO AUDIOS AUDIT AUDITED AUDITING AUDITS AUGUST AUK AUKS AUNT AUNTIE
AUNTS AURA AURAS AURORA AURORAS AUTHOR AUTHORED AUTHORS AUTO AUTOS AUTUMN AUTUMNAL AUTUMNS AVAIL
AVAILED AVAILING AVAILS AVATAR AVATARS AVENGE AVENGED AVENGES AVENGING AVENUE AVENUES AVERAGE
AVERAGED AVERAGES AVERT AVERTED AVERTING AVERTS AVIAN AVIARIES AVIARY AVIATOR AVIATORS AVID AVOCADO
AVOCADOS AVOCET AVOID AVOIDED AVOIDING AVOIDS AVOW AVOWED AVOWING AVOWS AWAIT AWAITED AWAITING
AWAITS AWAKE AWAKEN AWAKENED AWAKENS AWAKES AWAKING AWARD AWARDED AWARDING AWARDS AWARE AWASH AWAY
AWE AWED AWES AWESOME AWFUL AWHILE AWING AWKWARD AWL AWLS AWNING AWNINGS AWOKE AWRY AX AXE AXED AXES
AXING AXIS AXLE AXLES AYE AYES
BAA BAAED BAAING BAAS BABBLE BABBLED BABBLES BABBLING BABE BABES BABIED BABIES BABOON BABOONS BABY
BABYING BACHELOR BACK BACKED BACKING BACKPACK BACKS BACKUP BACKUPS BACKYARD BACON BAD BADE BADGE
BADGER BADGERED BADGERS BADGES BADLY BAFFLE BAFFLED BAFFLES BAFFLING BAG BAGEL BAGELS BAGGAGE BAGGED
BAGGIES BAGGING BAGGY BAGS BAIL BAILED BAILING BAILS BAIT BAITED BAITING BAITS BAKE BAKED BAKER
BAKERIES BAKERS BAKERY BAKES BAKING BALANCE BALANCED BALANCES BALCONY BALD BALDED BALDER BALDEST
BALDING BALDS BALE BALED BALES BALING BALK BALKED BALKING BALKS BALL BALLAD BALLADS BALLED BALLET
BALLETS BALLING BALLOON BALLOONS BALLOT BALLOTED BALLOTS BALLS BALM BALMS BALMY BAMBOO BAMBOOS BAN
BANAL BANANA BANANAS BAND BANDAGE BANDAGED BANDAGES BANDED BANDING BANDIT BANDITS BANDS BANE BANES
BANG BANGED BANGER BANGING BANGS BANISH BANISHED BANISHES BANJO BANJOS BANK BANKED BANKER BANKERS
BANKING BANKS BANNED BANNER BANNERS BANNING BANQUET BANQUETS BANS BANTER BANTERED BANTERS BAR BARB
BARBED BARBER BARBERED BARBERS BARBING BARBS BARD BARDS BARE BARED BARELY BARER BARES BAREST BARGAIN
BARGAINS BARGE BARGED BARGES BARGING BARING BARK BARKED BARKER BARKERS BARKING BARKS BARLEY BARN
BARNS BARON BARONS BARRED BARREL BARRELED BARRELS BARREN BARRENS BARRIER BARRIERS BARRING BARS
BARTER BARTERED BARTERS BASALT BASE BASEBALL BASED BASEMENT BASES BASH BASHED BASHES BASHFUL BASHING
BASIC BASICS BASIL BASIN BASING BASINS BASIS BASK BASKED BASKET BASKETS BASKING BASKS BASS BASSES
BASTE BASTED BASTES BASTING BAT BATCH BATCHED BATCHES BATCHING BATH BATHE BATHED BATHER BATHERS
BATHES BATHING BATHROOM BATHS BATHTUB BATHTUBS BATON BATONS BATS BATTED BATTER BATTERED BATTERS
BATTERY BATTING BATTLE BATTLED BATTLES BATTLING BAUBLE BAUBLES BAWL BAWLED BAWLING BAWLS BAY BAYED
BAYING BAYOU BAYOUS BAYS BAZAAR BAZAARS BE BEACH BEACHED BEACHES BEACHING BEACON BEACONS BEAD BEADED
BEADING BEADS BEADY BEAGLE BEAGLES BEAK BEAKED BEAKER BEAKERS BEAKS BEAM BEAMED BEAMING BEAMS BEAN
BEANED BEANING BEANS BEAR BEARD BEARDED BEARDS BEARER BEARERS BEARING BEARINGS BEARS BEAST BEASTS
BEAT BEATEN BEATING BEATS BEAU BEAUS BEAUTIES BEAUTY BEAVER BEAVERS BECAME BECAUSE BECK BECKON
BECKONED BECKONS BECKS BECOME BECOMES BECOMING BED BEDDED BEDDING BEDROOM BEDROOMS BEDS BEDSIDE
BEDSIDES BEDTIME BEDTIMES BEE BEECH BEECHES BEEF BEEFED BEEFING BEEFS BEEHIVE BEEHIVES BEEN BEEP
BEEPED BEEPER BEEPERS BEEPING BEEPS BEER BEERS BEES BEET BEETLE BEETLED BEETLES BEETS BEFORE BEG
BEGAN BEGGAR BEGGARS BEGGED BEGGING BEGIN BEGINNER BEGINS BEGS BEGUN BEHALF BEHAVE BEHAVED BEHAVES
BEHAVING BEHIND BEHINDS BEHOLD BEHOLDS BEIGE BEING BEINGS BELFRIES BELFRY BELIEF BELIEFS BELIEVE
BELIEVED BELIEVES BELL BELLED BELLIED BELLIES BELLING BELLOW BELLOWED BELLOWS BELLS BELLY BELONG
BELONGED BELONGS BELOVED BELOVEDS BELOW BELT BELTED BELTING BELTS BEMOAN BEMOANED BEMOANS BENCH
BENCHED BENCHES BENCHING BEND BENDER BENDERS BENDING BENDS BENEATH BENEFIT BENEFITS BENIGN BENT
BENTS BERATE BERATED BERATES BERATING BERET BERETS BERG BERGS BERRIED BERRIES BERRY BERTH BERTHED
BERTHING BERTHS BESET BESETS BESIDE BESIDES BEST BESTED BESTING BESTOW BESTOWED BESTOWS BESTS BET
BETA BETAS BETRAY BETRAYED BETRAYS BETS BETTER BETTERED BETTERS BETTING BETWEEN BEVIES BEVY BEWARE
BEWARED BEWARES BEWARING BEYOND BIAS BIASED BIASES BIASING BIB BIBS BICKER BICKERED BICKERS BICYCLE
BICYCLED BICYCLES BID BIDDER BIDDERS BIDDING BIDE BIDES BIDING BIDS BIER BIERS BIG BIGGER BIGGEST
BIKE BIKED BIKER BIKERS BIKES BIKING BIKINI BIKINIS BILE BILL BILLED BILLING BILLION BILLIONS BILLOW
BILLOWED BILLOWS BILLS BIN BINARIES BINARY BIND BINDER BINDERS BINDING BINDS BINGO BINNED BINNING
BINS BIOLOGY BIRCH BIRCHED BIRCHES BIRD BIRDED BIRDER BIRDERS BIRDIE BIRDIED BIRDIES BIRDING BIRDS
BIRDSONG BIRTH BIRTHDAY BIRTHED BIRTHING BIRTHS BISCUIT BISCUITS BISHOP BISHOPS BISON BISTRO BISTROS
BIT BITE BITES BITING BITS BITTEN BITTER BITTERN BITTERNS BITTERS BIZARRE BLAB BLABBED BLABBING
BLABS BLACK BLACKED BLACKOUT BLACKS BLADE BLADED BLADES BLAME BLAMED BLAMES BLAMING BLAND BLANK
BLANKED BLANKET BLANKETS BLANKING BLANKS BLARE BLARED BLARES BLARING BLAST BLASTED BLASTING BLASTS
BLAZE BLAZED BLAZER BLAZERS BLAZES BLAZING BLEACH BLEACHED BLEACHES BLEAK BLEAT BLEATED BLEATING
BLEATS BLED BLEED BLEEDING BLEEDS BLEMISH BLEND BLENDED BLENDER BLENDERS BLENDING BLENDS BLESS
BLESSED BLESSES BLESSING BLEW BLIGHT BLIGHTED BLIGHTS BLIMP BLIMPS BLIND BLINDED BLINDING BLINDS
BLINK BLINKED BLINKING BLINKS BLIP BLIPS BLISS BLISTER BLISTERS BLITHE BLITZ BLITZED BLITZES
BLITZING BLIZZARD BLOAT BLOATED BLOATING BLOATS BLOB BLOBBED BLOBS BLOC BLOCK BLOCKED BLOCKING
BLOCKS BLOCS BLOG BLOGGED BLOGGING BLOGS BLOKE BLOKES BLOND BLONDE BLONDES BLONDS BLOOD BLOODED
BLOODIED BLOODIES BLOODS BLOODY BLOOM BLOOMED BLOOMING BLOOMS BLOSSOM BLOSSOMS BLOT BLOTS BLOTTED
BLOTTING BLOUSE BLOUSED BLOUSES BLOW BLOWER BLOWERS BLOWING BLOWN BLOWS BLUE BLUEBELL BLUEBIRD BLUED
BLUER BLUES BLUEST BLUFF BLUFFED BLUFFING BLUFFS BLUING BLUNDER BLUNDERS BLUNT BLUNTED BLUNTING
BLUNTS BLUR BLURRED BLURRING BLURRY BLURS BLURT BLURTED BLURTING BLURTS BLUSH BLUSHED BLUSHES
BLUSHING BLUSTER BLUSTERS BOA BOAR BOARD BOARDED BOARDING BOARDS BOARS BOAS BOAST BOASTED BOASTING
BOASTS BOAT BOATED BOATER BOATERS BOATING BOATS BOB BOBBED BOBBING BOBCAT BOBCATS BOBS BODE BODED
BODES BODIED BODIES BODILY BODING BODY BOG BOGGED BOGGING BOGS BOIL BOILED BOILER BOILERS BOILING
BOILS BOLD BOLDER BOLDEST BOLDLY BOLSTER BOLSTERS BOLT BOLTED BOLTING BOLTS BOMB BOMBED BOMBER
BOMBERS BOMBING BOMBS BOND BONDED BONDING BONDS BONE BONES BONFIRE BONFIRES BONING BONNET BONNETS
BONUS BONUSES BONY BOO BOOED BOOING BOOK BOOKCASE BOOKED BOOKING BOOKLET BOOKLETS BOOKS BOOM BOOMED
BOOMING BOOMS BOON BOONS BOOR BOORS BOOS BOOST BOOSTED BOOSTER BOOSTERS BOOSTING BOOSTS BOOT BOOTED
BOOTH BOOTHS BOOTING BOOTS BOP BOPPED BOPPING BOPS BORDER BORDERED BORDERS BORE BORED BOREDOM BORES
BORING BORN BORNE BORROW BORROWED BORROWS BOSS BOSSED BOSSES BOSSING BOSSY BOT BOTANY BOTH BOTHER
BOTHERED BOTHERS BOTS BOTTLE BOTTLED BOTTLES BOTTLING BOTTOM BOTTOMED BOTTOMS BOUGH BOUGHS BOUGHT
BOULDER BOULDERS BOUNCE BOUNCED BOUNCES BOUNCING BOUNCY BOUND BOUNDARY BOUNDED BOUNDING BOUNDS
BOUNTIES BOUNTY BOUQUET BOUQUETS BOUT BOUTS BOW BOWED BOWEL BOWELS BOWING BOWL BOWLED BOWLER BOWLERS
BOWLING BOWLS BOWS BOX BOXED BOXER BOXERS BOXES BOXING BOXY BOY BOYS BRACE BRACED BRACELET BRACES
BRACING BRACKET BRACKETS BRAE BRAES BRAG BRAGGED BRAGGING BRAGS BRAID BRAIDED BRAIDING BRAIDS BRAIN
BRAINED BRAINING BRAINS BRAISE BRAISED BRAISES BRAISING BRAKE BRAKED BRAKES BRAKING BRAMBLE BRAMBLES
BRAN BRANCH BRANCHED BRANCHES BRAND BRANDED BRANDIES BRANDING BRANDS BRANDY BRASH BRASS BRASSES BRAT
BRATS BRAVE BRAVED BRAVER BRAVERY BRAVES BRAVEST BRAVING BRAVO BRAVOS BRAWL BRAWLED BRAWLING BRAWLS
BRAWN BRAY BRAYED BRAYING BRAYS BRAZEN BRAZENED BRAZENS BREACH BREACHED BREACHES BREAD BREADED
BREADING BREADS BREADTH BREADTHS BREAK BREAKER BREAKERS BREAKING BREAKS BREAST BREASTS BREATH
BREATHE BREATHED BREATHES BREATHS BRED BREED BREEDING BREEDS BREEZE BREEZED BREEZES BREEZING BREEZY
BREW BREWED BREWER BREWERS BREWERY BREWING BREWS BRIAR BRIBE BRIBED BRIBES BRIBING BRICK BRICKED
BRICKING BRICKS BRIDAL BRIDALS BRIDE BRIDES BRIDGE BRIDGED BRIDGES BRIDGING BRIDLE BRIDLED BRIDLES
BRIDLING BRIE BRIEF BRIEFED BRIEFER BRIEFING BRIEFLY BRIEFS BRIG BRIGADE BRIGADES BRIGHT BRIGHTEN
BRIGHTS BRIGS BRIM BRIMMED BRIMMING BRIMS BRINE BRING BRINGING BRINGS BRINK BRINKS BRISK BRISKED
BRISKS BRISTLE BRISTLED BRISTLES BRITTLE BROAD BROADEN BROADENS BROADER BROADS BROCCOLI BROIL
BROILED BROILING BROILS BROKE BROKEN BROKER BROKERED BROKERS BRONZE BRONZED BRONZES BRONZING BROOCH
BROOCHES BROOD BROODED BROODING BROODS BROOK BROOKED BROOKS BROOM BROOMS BROTH BROTHER BROTHERS
BROTHS BROUGHT BROW BROWN BROWNED BROWNIE BROWNIES BROWNING BROWNS BROWS BROWSE BROWSED BROWSER
BROWSERS BROWSES BROWSING BRUISE BRUISED BRUISES BRUISING BRUNCH BRUNCHED BRUNCHES BRUNT BRUSH
BRUSHED BRUSHES BRUSHING BRUTAL BRUTE BRUTES BUBBLE BUBBLED BUBBLES BUBBLING BUBBLY BUCK BUCKED
BUCKET BUCKETS BUCKING BUCKLE BUCKLED BUCKLES BUCKLING BUCKS BUD BUDDED BUDDIES BUDDING BUDDY BUDGE
BUDGED BUDGES BUDGET BUDGETED BUDGETS BUDGING BUDS BUFF BUFFALO BUFFED BUFFER BUFFERED BUFFERS
BUFFET BUFFETED BUFFETS BUFFING BUFFS BUG BUGGED BUGGIES BUGGING BUGGY BUGLE BUGLED BUGLES BUGLING
BUGS BUILD BUILDER BUILDERS BUILDING BUILDS BUILT BULB BULBS BULGE BULGED BULGES BULGING BULK BULKED
BULKING BULKS BULKY BULL BULLDOG BULLDOGS BULLED BULLET BULLETS BULLIED BULLIES BULLING BULLS BULLY
BULLYING BUM BUMMED BUMMING BUMP BUMPED BUMPER BUMPERS BUMPING BUMPS BUMPY BUMS BUN BUNCH BUNCHED
BUNCHES BUNCHING BUNDLE BUNDLED BUNDLES BUNDLING BUNGLE BUNGLED BUNGLES BUNGLING BUNK BUNKED BUNKER
BUNKERS BUNKING BUNKS BUNNIES BUNNY BUNS BUNT BUNTED BUNTING BUNTINGS BUNTS BUOY BUOYANT BUOYED
BUOYING BUOYS BURDEN BURDENED BURDENS BUREAU BUREAUS BURGER BURGERS BURGLAR BURGLARS BURIAL BURIALS
BURIED BURIES BURLY BURN BURNED BURNER BURNERS BURNING BURNS BURNT BURP BURPED BURPING BURPS BURR
BURRED BURRING BURROW BURROWED BURROWS BURRS BURST BURSTING BURSTS BURY BURYING BUS BUSES BUSH
BUSHED BUSHEL BUSHELS BUSHES BUSHING BUSHY BUSIED BUSIER BUSIES BUSIEST BUSINESS BUSK BUSKED BUSKING
BUSKS BUST BUSTED BUSTING BUSTLE BUSTLED BUSTLES BUSTLING BUSTS BUSY BUSYING BUT BUTCHER BUTCHERS
BUTLER BUTLERS BUTS BUTT BUTTED BUTTER BUTTERED BUTTERS BUTTING BUTTON BUTTONED BUTTONS BUTTS BUY
BUYER BUYERS BUYING BUYS BUZZ BUZZARD BUZZARDS BUZZED BUZZER BUZZERS BUZZES BUZZING BY BYE BYES
BYGONE BYGONES BYPASS BYPASSED BYPASSES BYTE BYTES
CAB CABBAGE CABBAGES CABBED CABBING CABIN CABINET CABINETS CABINS CABLE CABLED CABLES CABLING CABS
CACHE CACHED CACHES CACHING CACKLE CACKLED CACKLES CACKLING CACTUS CAD CADET CADETS CADS CAFE CAFES
CAGE CAGED CAGES CAGING CAIRN CAIRNS CAKE CAKED CAKES CAKING CALCIUM CALENDAR CALF CALL CALLED
CALLER CALLERS CALLING CALLOW CALLS CALM CALMED CALMER CALMEST CALMING CALMLY CALMS CALORIE CALORIES
CAM CAME CAMEL CAMELS CAMEO CAMEOS CAMERA CAMERAS CAMP CAMPAIGN CAMPED CAMPER CAMPERS CAMPFIRE
CAMPING CAMPS CAMPUS CAMPUSES CAMS CAN CANAL CANALS CANARIES CANARY CANCEL CANCELED CANCELS CANDID
CANDIED CANDIES CANDLE CANDLED CANDLES CANDY CANE CANED CANES CANINE CANINES CANING CANNED CANNING
CANNON CANNONS CANNOT CANOE CANOED CANOEING CANOES CANON CANONS CANOPIES CANOPY CANS CANTER CANTERED
CANTERS CANVAS CANVASES CANYON CANYONS CAP CAPABLE CAPE CAPED CAPER CAPERED CAPERING CAPERS CAPES
CAPITAL CAPITALS CAPPED CAPPING CAPS CAPSULE CAPSULES CAPTAIN CAPTAINS CAPTION CAPTIONS CAPTIVE
CAPTIVES CAPTURE CAPTURED CAPTURES CAR CARAMEL CARAMELS CARAT CARATS CARAVAN CARAVANS CARBON CARBONS
CARD CARDED CARDINAL CARDING CARDS CARE CARED CAREER CAREERS CAREFUL CARELESS CARER CARERS CARES
CARESS CARESSED CARESSES CARGO CARGOES CARIBOU CARIBOUS CARING CARNIVAL CAROL CAROLED CAROLING
CAROLS CARP CARPED CARPET CARPETED CARPETS CARPING CARPS CARRIAGE CARRIED CARRIER CARRIERS CARRIES
CARROT CARROTS CARRY CARRYING CARS CART CARTED CARTEL CARTELS CARTING CARTON CARTONS CARTOON
CARTOONS CARTS CARVE CARVED CARVER CARVERS CARVES CARVING CASCADE CASCADED CASCADES CASE CASED CASES
CASH CASHED CASHES CASHEW CASHEWS CASHIER CASHIERS CASHING CASING CASINO CASINOS CASK CASKET CASKETS
CASKS CAST CASTE CASTES CASTING CASTLE CASTLED CASTLES CASTS CASUAL CASUALS CAT CATALOG CATALOGS
CATCH CATCHES CATCHING CATEGORY CATER CATERED CATERING CATERS CATS CATTED CATTING CATTLE CAUGHT
CAUSE CAUSED CAUSES CAUSING CAUTION CAUTIONS CAUTIOUS CAVE CAVED CAVERN CAVERNS CAVES CAVIAR CAVING
CAVITIES CAVITY CAW CAWED CAWING CAWS CEASE CEASED CEASES CEASING CEDAR CEDARS CEDE CEDED CEDES
CEDING CEILING CEILINGS CELERY CELL CELLAR CELLARS CELLED CELLO CELLOS CELLS CEMENT CEMENTED CEMENTS
CENSOR CENSORED CENSORS CENSUS CENSUSES CENT CENTER CENTERED CENTERS CENTRAL CENTRALS CENTS CENTURY
CERAMIC CERAMICS CEREAL CEREALS CEREMONY CERTAIN CHAFE CHAFED CHAFES CHAFING CHAIN CHAINED CHAINING
CHAINS CHAIR CHAIRED CHAIRING CHAIRS CHALET CHALETS CHALK CHALKED CHALKING CHALKS CHAMBER CHAMBERS
CHAMP CHAMPED CHAMPION CHAMPS CHANCE CHANCED CHANCES CHANCING CHANGE CHANGED CHANGES CHANGING
CHANNEL CHANNELS CHANT CHANTED CHANTING CHANTS CHAOS CHAP CHAPEL CHAPELS CHAPPED CHAPS CHAPTER
CHAPTERS CHAR CHARGE CHARGED CHARGES CHARGING CHARIOT CHARIOTS CHARITY CHARM CHARMED CHARMING CHARMS
CHARRED CHARRING CHARS CHART CHARTED CHARTER CHARTERS CHARTING CHARTS CHASE CHASED CHASER CHASERS
CHASES CHASING CHASM CHASMS CHASTE CHAT CHATS CHATTED CHATTER CHATTERS CHATTING CHATTY CHEAP CHEAPER
CHEAT CHEATED CHEATING CHEATS CHECK CHECKED CHECKING CHECKS CHEDDAR CHEEK CHEEKED CHEEKS CHEEKY
CHEEP CHEEPED CHEEPING CHEEPS CHEER CHEERED CHEERFUL CHEERING CHEERS CHEERY CHEESE CHEESED CHEESES
CHEETAH CHEETAHS CHEF CHEFS CHEMICAL CHEMIST CHEMISTS CHERISH CHERRIES CHERRY CHERUB CHERUBS CHESS
CHEST CHESTED CHESTNUT CHESTS CHEW CHEWED CHEWING CHEWS CHIC CHICK CHICKEN CHICKENS CHICKS CHIDE
CHIDED CHIDES CHIDING CHIEF CHIEFS CHILD CHILDREN CHILI CHILL CHILLED CHILLING CHILLS CHILLY CHIME
CHIMED CHIMES CHIMING CHIMNEY CHIMNEYS CHIMP CHIMPS CHIN CHINA CHINNED CHINS CHIP CHIPMUNK CHIPPED
CHIPPING CHIPS CHIRP CHIRPED CHIRPING CHIRPS CHISEL CHISELED CHISELS CHIVE CHIVES CHOICE CHOICES
CHOIR CHOIRS CHOKE CHOKED CHOKES CHOKING CHOOSE CHOOSES CHOOSING CHOP CHOPPED CHOPPING CHOPPY CHOPS
CHORAL CHORALS CHORD CHORDS CHORE CHORES CHORUS CHORUSED CHORUSES CHOSE CHOSEN CHOW CHOWED CHOWING
CHOWS CHROME CHROMED CHROMES CHUCK CHUCKED CHUCKING CHUCKLE CHUCKLED CHUCKLES CHUCKS CHUG CHUGGED
CHUGGING CHUGS CHUM CHUMMED CHUMS CHUNK CHUNKED CHUNKS CHUNKY CHURCH CHURCHES CHURN CHURNED CHURNING
CHURNS CHUTE CHUTES CICADA CICADAS CIDER CIDERS CIGAR CIGARS CINCH CINCHED CINCHES CINCHING CINDER
CINDERS CINEMA CINEMAS CINNAMON CIPHER CIPHERS CIRCLE CIRCLED CIRCLES CIRCLING CIRCUIT CIRCUITS
CIRCULAR CIRCUS CIRCUSES CITADEL CITADELS CITE CITED CITES CITIES CITING CITIZEN CITIZENS CITRUS
CITRUSES CITY CIVIC CIVICS CIVIL CLAD CLAIM CLAIMED CLAIMING CLAIMS CLAM CLAMMED CLAMMING CLAMMY
CLAMOR CLAMORED CLAMORS CLAMP CLAMPED CLAMPING CLAMPS CLAMS CLAN CLANG CLANGED CLANGING CLANGS CLANK
CLANKED CLANKING CLANKS CLANS CLAP CLAPPED CLAPPING CLAPS CLARIFY CLARITY CLASH CLASHED CLASHES
CLASHING CLASP CLASPED CLASPING CLASPS CLASS CLASSED CLASSES CLASSIC CLASSICS CLASSING CLASSY
CLATTER CLATTERS CLAUSE CLAUSES CLAW CLAWED CLAWING CLAWS CLAY CLEAN CLEANED CLEANER CLEANERS
CLEANING CLEANS CLEANSE CLEANSED CLEANSES CLEAR CLEARED CLEARER CLEARING CLEARLY CLEARS CLEAT CLEATS
CLEAVE CLEAVED CLEAVES CLEAVING CLEF CLEFS CLEFT CLEFTS CLENCH CLENCHED CLENCHES CLERGIES CLERGY
CLERK CLERKED CLERKING CLERKS CLEVER CLICK CLICKED CLICKING CLICKS CLIENT CLIENTS CLIFF CLIFFS
CLIMATE CLIMATES CLIMAX CLIMAXES CLIMB CLIMBED CLIMBER CLIMBERS CLIMBING CLIMBS CLINCH CLINCHED
CLINCHES CLING CLINGING CLINGS CLINIC CLINICS CLINK CLINKED CLINKING CLINKS CLIP CLIPPED CLIPPER
CLIPPERS CLIPPING CLIPS CLOAK CLOAKED CLOAKING CLOAKS CLOCK CLOCKED CLOCKING CLOCKS CLOD CLODS CLOG
CLOGGED CLOGGING CLOGS CLONE CLONED CLONES CLONING CLOSE CLOSED CLOSELY CLOSER CLOSES CLOSEST CLOSET
CLOSETS CLOSING CLOSURE CLOSURES CLOT CLOTH CLOTHE CLOTHED CLOTHES CLOTHING CLOTHS CLOTS CLOTTED
CLOTTING CLOUD CLOUDED CLOUDING CLOUDS CLOUDY CLOUT CLOUTED CLOUTING CLOUTS CLOVE CLOVER CLOVERS
CLOVES CLOWN CLOWNED CLOWNING CLOWNS CLUB CLUBBED CLUBBING CLUBS CLUCK CLUCKED CLUCKING CLUCKS CLUE
CLUED CLUES CLUING CLUMP CLUMPED CLUMPING CLUMPS CLUMSY CLUNG CLUSTER CLUSTERS CLUTCH CLUTCHED
CLUTCHES CLUTTER CLUTTERS COACH COACHED COACHES COACHING COAL COALED COALING COALS COARSE COAST
COASTAL COASTED COASTER COASTERS COASTING COASTS COAT COATED COATING COATS COAX COAXED COAXES
COAXING COB COBALT COBBLE COBBLED COBBLES COBBLING COBRA COBRAS COBS COBWEB COBWEBS COCOA COCOAS
COCONUT COCONUTS COCOON COCOONED COCOONS COD CODA CODAS CODDED CODDING CODE CODED CODES CODING CODS
COFFEE COFFEES COFFIN COFFINS COG COGS COIL COILED COILING COILS COIN COINED COINING COINS COLA
COLAS COLD COLDER COLDEST COLDS COLLAGE COLLAGES COLLAR COLLARED COLLARS COLLECT COLLECTS COLLEGE
COLLEGES COLLIDE COLLIDED COLLIDES COLLIE COLLIES COLON COLONIES COLONS COLONY COLOR COLORED
COLORFUL COLORING COLORS COLT COLTS COLUMN COLUMNS COMA COMAS COMB COMBAT COMBATED COMBATS COMBED
COMBINE COMBINED COMBINES COMBING COMBS COME COMEDIES COMEDY COMELY COMES COMET COMETS COMFORT
COMFORTS COMIC COMICAL COMICS COMING COMMA COMMAND COMMANDS COMMAS COMMENT COMMENTS COMMIT COMMITS
COMMON COMMONS COMMUTE COMMUTED COMMUTES COMPACT COMPACTS COMPANY COMPARE COMPARED COMPARES COMPASS
COMPEL COMPELS COMPETE COMPETED COMPETES COMPILE COMPILED COMPILES COMPLAIN COMPLETE COMPLEX
COMPLIED COMPLIES COMPLY COMPOSE COMPOSED COMPOSES COMPOST COMPOSTS COMPUTE COMPUTED COMPUTER
COMPUTES COMRADE COMRADES CON CONCEAL CONCEALS CONCEDE CONCEDED CONCEDES CONCEPT CONCEPTS CONCERN
CONCERNS CONCERT CONCERTS CONCH CONCISE CONCLUDE CONCRETE CONCUR CONCURS CONDEMN CONDEMNS CONDOR
CONDORS CONDUCT CONDUCTS CONE CONED CONES CONFER CONFERS CONFESS CONFIDE CONFIDED CONFIDES CONFINE
CONFINED CONFINES CONFIRM CONFIRMS CONFORM CONFORMS CONFUSE CONFUSED CONFUSES CONGRATS CONING
CONJURE CONJURED CONJURES CONNECT CONNECTS CONNED CONNING CONQUER CONQUERS CONS CONSENT CONSENTS
CONSIDER CONSIST CONSISTS CONSOLE CONSOLED CONSOLES CONSTANT CONSUL CONSULS CONSULT CONSULTS CONSUME
CONSUMED CONSUMES CONTACT CONTACTS CONTAIN CONTAINS CONTENT CONTENTS CONTEST CONTESTS CONTEXT
CONTEXTS CONTINUE CONTOUR CONTOURS CONTRACT CONTRAST CONTROL CONTROLS CONVERT CONVERTS CONVEX CONVEY
CONVEYED CONVEYS CONVICT CONVICTS CONVINCE CONVOY CONVOYS COO COOED COOING COOK COOKED COOKER
COOKERS COOKIE COOKIES COOKING COOKS COOL COOLED COOLER COOLERS COOLEST COOLING COOLS COOP COOPED
COOPING COOPS COOS COOT COOTS COP COPE COPED COPES COPIED COPIER COPIERS COPIES COPING COPPED COPPER
COPPERS COPPING COPS COPY COPYING CORAL CORALS CORD CORDED CORDIAL CORDIALS CORDING CORDON CORDONED
CORDONS CORDS CORE CORED CORES CORING CORK CORKED CORKING CORKS CORN CORNED CORNER CORNERED CORNERS
CORNET CORNETS CORNING CORNS CORNY CORPSE CORPSES CORRAL CORRALS CORRECT CORRECTS CORRIDOR CORSET
CORSETS COSMIC COSMOS COSMOSES COST COSTED COSTING COSTLY COSTS COSTUME COSTUMED COSTUMES COSY COT
COTS COTTAGE COTTAGES COTTON COTTONS COUCH COUCHED COUCHES COUCHING COUGAR COUGARS COUGH COUGHED
COUGHING COUGHS COULD COUNCIL COUNCILS COUNSEL COUNSELS COUNT COUNTED COUNTER COUNTERS COUNTIES
COUNTING COUNTRY COUNTS COUNTY COUP COUPE COUPES COUPLE COUPLED COUPLES COUPLING COUPON COUPONS
COUPS COURAGE COURIER COURIERS COURSE COURSED COURSES COURSING COURT COURTED COURTING COURTS COUSIN
COUSINS COVE COVER COVERED COVERING COVERS COVERT COVERTS COVES COVET COVETED COVETING COVETS COW
COWARD COWARDS COWBOY COWBOYS COWED COWER COWERED COWERING COWERS COWING COWL COWLING COWLS COWS COY
COYOTE COYOTES COZIER COZIES COZIEST COZY CRAB CRABBED CRABBING CRABS CRACK CRACKED CRACKER CRACKERS
CRACKING CRACKLE CRACKLED CRACKLES CRACKS CRADLE CRADLED CRADLES CRADLING CRAFT CRAFTED CRAFTING
CRAFTS CRAFTY CRAG CRAGGY CRAGS CRAM CRAMMED CRAMMING CRAMP CRAMPED CRAMPING CRAMPS CRAMS CRANE
CRANED CRANES CRANING CRANK CRANKED CRANKING CRANKS CRANKY CRANNIES CRANNY CRASH CRASHED CRASHES
CRASHING CRASS CRATE CRATED CRATER CRATERED CRATERS CRATES CRATING CRAVE CRAVED CRAVEN CRAVENS
CRAVES CRAVING CRAWL CRAWLED CRAWLING CRAWLS CRAYON CRAYONS CRAZE CRAZED CRAZES CRAZIES CRAZING
CRAZY CREAK CREAKED CREAKING CREAKS CREAKY CREAM CREAMED CREAMING CREAMS CREAMY CREASE CREASED
CREASES CREASING CREATE CREATED CREATES CREATING CREATION CREATIVE CREATOR CREATORS CREATURE CREDIT
CREDITED CREDITS CREED CREEDS CREEK CREEKS CREEP CREEPING CREEPS CREEPY CREPE CREPES CREPT CRESCENT
CRESS CREST CRESTED CRESTING CRESTS CREVICE CREVICES CREW CREWED CREWING CREWS CRIB CRIBBED CRIBBING
CRIBS CRICKET CRICKETS CRIED CRIER CRIERS CRIES CRIME CRIMES CRIMINAL CRIMP CRIMPED CRIMPING CRIMPS
CRIMSON CRIMSONS CRINGE CRINGED CRINGES CRINGING CRINKLE CRINKLED CRINKLES CRISIS CRISP CRISPED
CRISPER CRISPING CRISPS CRISPY CRITIC CRITICS CROAK CROAKED CROAKING CROAKS CROCHET CROCHETS CROCK
CROCKED CROCKS CROCUS CROCUSES CRONE CRONES CRONIES CRONY CROOK CROOKED CROOKS CROON CROONED
CROONING CROONS CROP CROPPED CROPPING CROPS CROSS CROSSED CROSSES CROSSING CROUCH CROUCHED CROUCHES
CROW CROWBAR CROWBARS CROWD CROWDED CROWDING CROWDS CROWED CROWING CROWN CROWNED CROWNING CROWNS
CROWS CRUCIAL CRUDE CRUEL CRUELTY CRUISE CRUISED CRUISER CRUISERS CRUISES CRUISING CRUMB CRUMBED
CRUMBLE CRUMBLED CRUMBLES CRUMBS CRUMPET CRUMPETS CRUMPLE CRUMPLED CRUMPLES CRUNCH CRUNCHED CRUNCHES
CRUSADE CRUSADED CRUSADES CRUSH CRUSHED CRUSHES CRUSHING CRUST CRUSTED CRUSTS CRUSTY CRUTCH CRUTCHES
CRUX CRUXES CRY CRYING CRYPT CRYPTS CRYSTAL CRYSTALS CUB CUBE CUBED CUBES CUBIC CUBING CUBS CUCKOO
CUCKOOS CUCUMBER CUD CUDDLE CUDDLED CUDDLES CUDDLING CUDS CUE CUED CUES CUFF CUFFED CUFFING CUFFS
CUING CUISINE CUISINES CULL CULLED CULLING CULLS CULPRIT CULPRITS CULT CULTS CULTURE CULTURED
CULTURES CUNNING CUP CUPBOARD CUPCAKE CUPCAKES CUPPED CUPPING CUPS CUR CURATOR CURATORS CURB CURBED
CURBING CURBS CURD CURDLE CURDLED CURDLES CURDLING CURDS CURE CURED CURES CURFEW CURFEWS CURING
CURIOUS CURL CURLED CURLEW CURLEWS CURLING CURLS CURRENT CURRENTS CURRIED CURRIES CURRY CURS CURSE
CURSED CURSES CURSING CURSOR CURSORS CURT CURTAIN CURTAINS CURTSIED CURTSIES CURTSY CURVE CURVED
CURVES CURVING CUSHION CUSHIONS CUSP CUSPS CUSTARD CUSTARDS CUSTODY CUSTOM CUSTOMER CUSTOMS CUT CUTE
CUTER CUTEST CUTLERY CUTS CUTTER CUTTERS CUTTING CYAN CYCLE CYCLED CYCLES CYCLING CYCLIST CYCLISTS
CYCLONE CYCLONES CYGNET CYGNETS CYMBAL CYMBALS CYNIC CYNICS CYST CYSTS CZAR CZARS
DAB DABBED DABBING DABBLE DABBLED DABBLES DABBLING DABS DAD DADDIES DADDY DADS DAFFODIL DAFT DAGGER
DAGGERS DAILIES DAILY DAINTIES DAINTY DAIRIES DAIRY DAIS DAISES DAISIES DAISY DALE DALES DAM DAMAGE
DAMAGED DAMAGES DAMAGING DAME DAMES DAMMED DAMMING DAMN DAMNED DAMNING DAMNS DAMP DAMPED DAMPEN
DAMPENED DAMPENS DAMPER DAMPERS DAMPEST DAMPING DAMPS DAMS DAMSEL DAMSELS DANCE DANCED DANCER
DANCERS DANCES DANCING DANDIES DANDY DANGER DANGERS DANGLE DANGLED DANGLES DANGLING DANK DAPPER
DAPPLE DAPPLED DAPPLES DARE DARED DARES DARING DARK DARKEN DARKENED DARKENS DARKER DARKEST DARKLY
DARKNESS DARLING DARLINGS DARN DARNED DARNING DARNS DART DARTED DARTING DARTS DASH DASHED DASHES
DASHING DATA DATE DATED DATES DATING DAUB DAUBED DAUBING DAUBS DAUGHTER DAUNT DAUNTED DAUNTING
DAUNTS DAWDLE DAWDLED DAWDLES DAWDLING DAWN DAWNED DAWNING DAWNS DAY DAYBREAK DAYDREAM DAYLIGHT DAYS
DAYTIME DAZE DAZED DAZES DAZING DAZZLE DAZZLED DAZZLES DAZZLING DEACON DEACONS DEAD DEADLINE DEADLY
DEAF DEAFEN DEAFENED DEAFENS DEAL DEALER DEALERS DEALING DEALS DEALT DEAN DEANS DEAR DEARER DEAREST
DEARLY DEARS DEARTH DEARTHS DEATH DEATHS DEB DEBATE DEBATED DEBATES DEBATING DEBIT DEBITED DEBITING
DEBITS DEBRIS DEBS DEBT DEBTOR DEBTORS DEBTS DEBUG DEBUGGED DEBUGS DEBUT DEBUTED DEBUTING DEBUTS
DECADE DECADES DECAL DECALS DECAY DECAYED DECAYING DECAYS DECEIT DECEITS DECEIVE DECEIVED DECEIVES
DECEMBER DECENCY DECENT DECIDE DECIDED DECIDES DECIDING DECIMAL DECIMALS DECISION DECK DECKED
DECKING DECKS DECLARE DECLARED DECLARES DECLINE DECLINED DECLINES DECODE DECODED DECODES DECODING
DECOR DECORATE DECORS DECOY DECOYED DECOYS DECREE DECREED DECREES DEDUCE DEDUCED DEDUCES DEDUCING
DEDUCT DEDUCTED DEDUCTS DEED DEEDED DEEDING DEEDS DEEM DEEMED DEEMING DEEMS DEEP DEEPEN DEEPENED
DEEPENS DEEPER DEEPEST DEEPLY DEEPS DEER DEFACE DEFACED DEFACES DEFACING DEFAULT DEFAULTS DEFEAT
DEFEATED DEFEATS DEFECT DEFECTED DEFECTS DEFEND DEFENDED DEFENDS DEFENSE DEFENSES DEFER DEFERRED
DEFERS DEFIANT DEFICIT DEFICITS DEFIED DEFIES DEFINE DEFINED DEFINES DEFINING DEFINITE DEFLATE
DEFLATED DEFLATES DEFLECT DEFLECTS DEFORM DEFORMED DEFORMS DEFT DEFUSE DEFUSED DEFUSES DEFUSING DEFY
DEFYING DEGREE DEGREES DEITIES DEITY DELAY DELAYED DELAYING DELAYS DELETE DELETED DELETES DELETING
DELI DELICATE DELIGHT DELIGHTS DELIS DELIVER DELIVERS DELIVERY DELL DELLS DELTA DELTAS DELUDE
DELUDED DELUDES DELUDING DELUGE DELUGED DELUGES DELUXE DELVE DELVED DELVES DELVING DEMAND DEMANDED
DEMANDS DEMEAN DEMEANED DEMEANS DEMISE DEMISED DEMISES DEMO DEMOED DEMOING DEMON DEMONS DEMOS DEMOTE
DEMOTED DEMOTES DEMOTING DEMURE DEN DENIAL DENIALS DENIED DENIES DENIM DENIMS DENOTE DENOTED DENOTES
DENOTING DENS DENSE DENSER DENSEST DENSITY DENT DENTAL DENTED DENTING DENTIST DENTISTS DENTS DENY
DENYING DEPART DEPARTED DEPARTS DEPEND DEPENDED DEPENDS DEPICT DEPICTED DEPICTS DEPLOY DEPLOYED
DEPLOYS DEPORT DEPORTED DEPORTS DEPOSE DEPOSED DEPOSES DEPOSING DEPOSIT DEPOSITS DEPOT DEPOTS
DEPRESS DEPRIVE DEPRIVED DEPRIVES DEPTH DEPTHS DEPUTIES DEPUTY DERAIL DERAILED DERAILS DERIDE
DERIDED DERIDES DERIDING DERIVE DERIVED DERIVES DERIVING DESCEND DESCENDS DESCENT DESCENTS DESCRIBE
DESERT DESERTED DESERTS DESERVE DESERVED DESERVES DESIGN DESIGNED DESIGNER DESIGNS DESIRE DESIRED
DESIRES DESIRING DESIST DESISTED DESISTS DESK DESKS DESKTOP DESKTOPS DESPAIR DESPAIRS DESPISE
DESPISED DESPISES DESPITE DESPOT DESPOTS DESSERT DESSERTS DESTINY DESTROY DESTROYS DETACH DETACHED
DETACHES DETAIL DETAILED DETAILS DETAIN DETAINED DETAINS DETECT DETECTED DETECTS DETER DETERRED
DETERS DETEST DETESTED DETESTS DETOUR DETOURED DETOURS DEVELOP DEVELOPS DEVICE DEVICES DEVIL DEVILED
DEVILS DEVISE DEVISED DEVISES DEVISING DEVOID DEVOTE DEVOTED DEVOTES DEVOTING DEVOUR DEVOURED
DEVOURS DEVOUT DEW DEWY DIAGRAM DIAGRAMS DIAL DIALECT DIALECTS DIALED DIALING DIALS DIAMETER DIAMOND
DIAMONDS DIARIES DIARY DICE DICED DICES DICING DID DIE DIED DIES DIESEL DIESELS DIET DIETED DIETING
DIETS DIFFER DIFFERED DIFFERS DIG DIGEST DIGESTED DIGESTS DIGGER DIGGERS DIGGING DIGIT DIGITAL
DIGITS DIGNITY DIGS DILEMMA DILEMMAS DILL DILLS DILUTE DILUTED DILUTES DILUTING DIM DIME DIMES DIMLY
DIMMED DIMMER DIMMERS DIMMEST DIMMING DIMPLE DIMPLED DIMPLES DIMS DIN DINE DINED DINER DINERS DINES
DING DINGED DINGHIES DINGHY DINGING DINGO DINGOES DINGS DINGY DINING DINNED DINNER DINNERS DINNING
DINOSAUR DINS DINT DIP DIPLOMA DIPLOMAS DIPPED DIPPER DIPPERS DIPPING DIPS DIRE DIRECT DIRECTED
DIRECTOR DIRECTS DIRGE DIRGES DIRT DIRTIED DIRTIER DIRTIES DIRTY DIRTYING DISABLE DISABLED DISABLES
DISARM DISARMED DISARMS DISASTER DISC DISCARD DISCARDS DISCERN DISCERNS DISCO DISCOED DISCORD
DISCORDS DISCOS DISCOVER DISCS DISCUSS DISEASE DISEASES DISGUST DISGUSTS DISH DISHED DISHES DISHING
DISK DISKS DISLIKE DISLIKED DISLIKES DISMAL DISMAY DISMAYED DISMAYS DISMISS DISPEL DISPELS DISPLAY
DISPLAYS DISPOSE DISPOSED DISPOSES DISPUTE DISPUTED DISPUTES DISRUPT DISRUPTS DISTANCE DISTANT
DISTIL DISTORT DISTORTS DISTRICT DISTURB DISTURBS DITCH DITCHED DITCHES DITCHING DITHER DITHERED
DITHERS DITTIES DITTO DITTOED DITTOS DITTY DIVA DIVAS DIVE DIVED DIVER DIVERS DIVERSE DIVERT
DIVERTED DIVERTS DIVES DIVIDE DIVIDED DIVIDES DIVIDING DIVINE DIVINED DIVINES DIVING DIVINING
DIVISION DIVORCE DIVORCED DIVORCES DIZZIED DIZZIES DIZZY DIZZYING DO DOC DOCILE DOCK DOCKED DOCKING
DOCKS DOCS DOCTOR DOCTORED DOCTORS DODGE DODGED DODGES DODGING DODO DODOS DOE DOER DOERS DOES DOFF
DOFFED DOFFING DOFFS DOG DOGGED DOGGING DOGS DOING DOLE DOLED DOLES DOLING DOLL DOLLAR DOLLARS
DOLLED DOLLING DOLLOP DOLLOPS DOLLS DOLPHIN DOLPHINS DOLT DOLTS DOMAIN DOMAINS DOME DOMED DOMES
DOMING DOMINO DOMINOES DON DONATE DONATED DONATES DONATING DONE DONKEY DONKEYS DONNED DONNING DONOR
DONORS DONS DOODLE DOODLED DOODLES DOODLING DOOM DOOMED DOOMING DOOMS DOOR DOORBELL DOORS DOORSTEP
DOORWAY DOORWAYS DOPE DOPED DOPES DOPING DORK DORKS DORM DORMANT DORMS DOSE DOSED DOSES DOSING DOT
DOTE DOTED DOTES DOTING DOTS DOTTED DOTTING DOUBLE DOUBLED DOUBLES DOUBLING DOUBT DOUBTED DOUBTING
DOUBTS DOUGH DOUGHNUT DOUR DOUSE DOUSED DOUSES DOUSING DOVE DOVES DOWDIES DOWDY DOWEL DOWELED DOWELS
DOWN DOWNED DOWNHILL DOWNING DOWNLOAD DOWNPOUR DOWNS DOWNTOWN DOWNY DOZE DOZED DOZEN DOZENS DOZES
DOZING DRAB DRABS DRAFT DRAFTED DRAFTING DRAFTS DRAG DRAGGED DRAGGING DRAGON DRAGONS DRAGS DRAIN
DRAINED DRAINING DRAINS DRAKE DRAKES DRAM DRAMA DRAMAS DRAMATIC DRAMS DRANK DRAPE DRAPED DRAPES
DRAPING DRASTIC DRAW DRAWER DRAWERS DRAWING DRAWL DRAWLED DRAWLING DRAWLS DRAWN DRAWS DREAD DREADED
DREADFUL DREADING DREADS DREAM DREAMED DREAMER DREAMERS DREAMING DREAMS DREAMT DREAMY DREARY DREDGE
DREDGED DREDGES DREDGING DRENCH DRENCHED DRENCHES DRESS DRESSED DRESSER DRESSERS DRESSES DRESSING
DREW DRIBBLE DRIBBLED DRIBBLES DRIED DRIER DRIERS DRIES DRIEST DRIFT DRIFTED DRIFTER DRIFTERS
DRIFTING DRIFTS DRILL DRILLED DRILLING DRILLS DRINK DRINKING DRINKS DRIP DRIPPED DRIPPING DRIPS
DRIVE DRIVEL DRIVELED DRIVELS DRIVEN DRIVER DRIVERS DRIVES DRIVEWAY DRIVING DRIZZLE DRIZZLED
DRIZZLES DROLL DRONE DRONED DRONES DRONING DROOL DROOLED DROOLING DROOLS DROOP DROOPED DROOPING
DROOPS DROP DROPLET DROPLETS DROPPED DROPPING DROPS DROUGHT DROUGHTS DROVE DROVES DROWN DROWNED
DROWNING DROWNS DROWSY DRUG DRUGGED DRUGGING DRUGS DRUM DRUMMED DRUMMER DRUMMERS DRUMMING DRUMS
DRUNK DRUNKS DRY DRYER DRYERS DRYING DUAL DUB DUBBED DUBBING DUBS DUCK DUCKED DUCKING DUCKLING DUCKS
DUCT DUCTING DUCTS DUD DUDE DUDED DUDES DUDING DUDS DUE DUEL DUELED DUELING DUELS DUES DUET DUETS
DUG DUKE DUKES DULL DULLED DULLER DULLEST DULLING DULLS DULY DUMB DUMMIES DUMMY DUMP DUMPED DUMPING
DUMPS DUNCE DUNCES DUNE DUNES DUNG DUNGED DUNGEON DUNGEONS DUNGING DUNGS DUNK DUNKED DUNKING DUNKS
DUO DUOS DUPE DUPED DUPES DUPING DUPLEX DUPLEXES DURABLE DURATION DURESS DURING DUSK DUSKY DUST
DUSTED DUSTER DUSTERS DUSTING DUSTS DUSTY DUTIES DUTIFUL DUTY DUVET DUVETS DWARF DWARFED DWARFING
DWARFS DWELL DWELLING DWELLS DWELT DWINDLE DWINDLED DWINDLES DYE DYED DYES DYING DYNAMIC DYNAMICS
DYNAMO DYNAMOS DYNASTY
EACH EAGER EAGERLY EAGLE EAGLES EAR EARED EARFUL EARFULS EARL EARLIER EARLS EARLY EARN EARNED EARNER
EARNERS EARNEST EARNESTS EARNING EARNS EARRING EARRINGS EARS EARTH EARTHED EARTHEN EARTHS EARTHY
EARWIG EARWIGS EASE EASED EASEL EASELS EASES EASIER EASIEST EASILY EASING EAST EASTERN EASTWARD EASY
EAT EATEN EATER EATERIES EATERS EATERY EATING EATS EAVE EAVES EBB EBBED EBBING EBBS EBONIES EBONY
ECHO ECHOED ECHOES ECHOING ECHOS ECLIPSE ECLIPSED ECLIPSES ECOLOGY ECONOMY EDDIED EDDIES EDDY
EDDYING EDGE EDGED EDGES EDGING EDGY EDICT EDICTS EDIT EDITED EDITING EDITION EDITIONS EDITOR
EDITORS EDITS EDUCATE EDUCATED EDUCATES EEL EELS EERIE EFFECT EFFECTED EFFECTS EFFORT EFFORTS EGG
EGGED EGGING EGGS EGO EGOS EGRET EGRETS EH EIDER EIDERS EIGHT EIGHTEEN EIGHTH EIGHTHS EIGHTIES
EIGHTS EIGHTY EITHER EJECT EJECTED EJECTING EJECTS EKE EKED EKES EKING ELAPSE ELAPSED ELAPSES
ELAPSING ELASTIC ELASTICS ELATE ELATED ELATES ELATING ELBOW ELBOWED ELBOWING ELBOWS ELDER ELDERLY
ELDERS ELDEST ELECT ELECTED ELECTING ELECTION ELECTRIC ELECTS ELEGANT ELEGIES ELEGY ELEMENT ELEMENTS
ELEPHANT ELEVATE ELEVATED ELEVATES ELEVATOR ELEVEN ELEVENS ELF ELICIT ELICITED ELICITS ELITE ELITES
ELIXIR ELIXIRS ELK ELKS ELM ELMS ELOPE ELOPED ELOPES ELOPING ELSE ELUDE ELUDED ELUDES ELUDING ELVES
EMAIL EMAILED EMAILING EMAILS EMBARK EMBARKED EMBARKS EMBASSY EMBED EMBEDDED EMBEDS EMBER EMBERS
EMBLEM EMBLEMS EMBODIED EMBODIES EMBODY EMBRACE EMBRACED EMBRACES EMERALD EMERALDS EMERGE EMERGED
EMERGES EMERGING EMINENT EMIT EMITS EMITTING EMOJI EMOTION EMOTIONS EMPATHY EMPEROR EMPERORS EMPIRE
EMPIRES EMPLOY EMPLOYED EMPLOYS EMPRESS EMPTIED EMPTIER EMPTIES EMPTY EMPTYING EMU EMUS ENABLE
ENABLED ENABLES ENABLING ENACT ENACTED ENACTING ENACTS ENAMEL ENAMELED ENAMELS ENCASE ENCASED
ENCASES ENCASING ENCHANT ENCHANTS ENCLOSE ENCLOSED ENCLOSES ENCODE ENCODED ENCODES ENCODING ENCORE
ENCORED ENCORES END ENDEAR ENDEARED ENDEARS ENDED ENDING ENDINGS ENDLESS ENDOW ENDOWED ENDOWING
ENDOWS ENDS ENDURE ENDURED ENDURES ENDURING ENEMIES ENEMY ENERGIES ENERGY ENFORCE ENFORCED ENFORCES
ENGAGE ENGAGED ENGAGES ENGAGING ENGINE ENGINEER ENGINES ENGRAVE ENGRAVED ENGRAVES ENGULF ENGULFED
ENGULFS ENHANCE ENHANCED ENHANCES ENIGMA ENIGMAS ENJOY ENJOYED ENJOYING ENJOYS ENLARGE ENLARGED
ENLARGES ENLIST ENLISTED ENLISTS ENORMOUS ENOUGH ENRAGE ENRAGED ENRAGES ENRAGING ENRICH ENRICHED
ENRICHES ENROLL ENROLLED ENROLLS ENSUE ENSUED ENSUES ENSUING ENSURE ENSURED ENSURES ENSURING ENTAIL
ENTAILED ENTAILS ENTER ENTERED ENTERING ENTERS ENTICE ENTICED ENTICES ENTICING ENTIRE ENTITIES
ENTITY ENTRANCE ENTRAP ENTRAPS ENTRIES ENTRY ENVELOPE ENVIED ENVIES ENVOY ENVOYS ENVY ENVYING ENZYME
ENZYMES EON EONS EPIC EPICS EPISODE EPISODES EPOCH EQUAL EQUALED EQUALING EQUALS EQUATE EQUATED
EQUATES EQUATING EQUATION EQUATOR EQUATORS EQUIP EQUIPPED EQUIPS EQUITIES EQUITY ERA ERAS ERASE
ERASED ERASER ERASERS ERASES ERASING ERE ERECT ERECTED ERECTING ERECTS ERGO ERMINE ERMINES ERODE
ERODED ERODES ERODING EROSION ERR ERRAND ERRANDS ERRANT ERRATIC ERRED ERRING ERROR ERRORS ERRS ERUPT
ERUPTED ERUPTING ERUPTS ESCAPE ESCAPED ESCAPES ESCAPING ESCORT ESCORTED ESCORTS ESPIED ESPIES
ESPRESSO ESPY ESPYING ESSAY ESSAYED ESSAYS ESSENCE ESSENCES ESTATE ESTATES ESTEEM ESTEEMED ESTEEMS
ESTIMATE ESTUARY ETCH ETCHED ETCHES ETCHING ETERNAL ETERNITY ETHER ETHIC ETHICAL ETHICS ETHNIC
ETHNICS ETHOS EURO EUROS EVADE EVADED EVADES EVADING EVE EVEN EVENED EVENING EVENINGS EVENLY EVENS
EVENT EVENTS EVER EVERY EVERYDAY EVERYONE EVES EVICT EVICTED EVICTING EVICTS EVIDENCE EVIDENT EVIL
EVILS EVOKE EVOKED EVOKES EVOKING EVOLVE EVOLVED EVOLVES EVOLVING EWE EWER EWERS EWES EX EXACT
EXACTED EXACTING EXACTLY EXACTS EXALT EXALTED EXALTING EXALTS EXAM EXAMINE EXAMINED EXAMINES EXAMPLE
EXAMPLES EXAMS EXCEED EXCEEDED EXCEEDS EXCEL EXCELLED EXCELS EXCEPT EXCEPTED EXCEPTS EXCESS EXCESSES
EXCHANGE EXCITE EXCITED EXCITES EXCITING EXCLAIM EXCLAIMS EXCLUDE EXCLUDED EXCLUDES EXCUSE EXCUSED
EXCUSES EXCUSING EXEC EXECS EXECUTE EXECUTED EXECUTES EXEMPT EXEMPTED EXEMPTS EXERCISE EXERT EXERTED
EXERTING EXERTS EXHALE EXHALED EXHALES EXHALING EXHAUST EXHAUSTS EXHIBIT EXHIBITS EXILE EXILED
EXILES EXILING EXIST EXISTED EXISTING EXISTS EXIT EXITED EXITING EXITS EXODUS EXODUSES EXOTIC
EXOTICS EXPAND EXPANDED EXPANDS EXPANSE EXPANSES EXPECT EXPECTED EXPECTS EXPEL EXPELLED EXPELS
EXPENSE EXPENSES EXPERT EXPERTS EXPIRE EXPIRED EXPIRES EXPIRING EXPLAIN EXPLAINS EXPLODE EXPLODED
EXPLODES EXPLOIT EXPLOITS EXPLORE EXPLORED EXPLORER EXPLORES EXPO EXPORT EXPORTED EXPORTS EXPOS
EXPOSE EXPOSED EXPOSES EXPOSING EXPRESS EXTEND EXTENDED EXTENDS EXTENT EXTENTS EXTERNAL EXTINCT
EXTINCTS EXTRA EXTRACT EXTRACTS EXTRAS EXTREME EXTREMES EYE EYEBROW EYEBROWS EYED EYELASH EYELID
EYELIDS EYES
FABLE FABLED FABLES FABRIC FABRICS FABULOUS FACADE FACADES FACE FACED FACES FACET FACETED FACETS
FACIAL FACIALS FACING FACT FACTOR FACTORED FACTORS FACTORY FACTS FACULTY FAD FADE FADED FADES FADING
FADS FAIL FAILED FAILING FAILS FAILURE FAILURES FAINT FAINTED FAINTER FAINTING FAINTS FAIR FAIRER
FAIREST FAIRIES FAIRING FAIRLY FAIRS FAIRY FAITH FAITHFUL FAITHS FAKE FAKED FAKES FAKING FALCON
FALCONS FALL FALLEN FALLING FALLOW FALLOWS FALLS FALSE FALTER FALTERED FALTERS FAME FAMED FAMILIAR
FAMILIES FAMILY FAMINE FAMINES FAMOUS FAN FANCIED FANCIES FANCY FANCYING FANFARE FANFARES FANG
FANGED FANGS FANNED FANNING FANS FANTASY FAR FARAWAY FARCE FARCES FARE FARED FARES FAREWELL FARING
FARM FARMED FARMER FARMERS FARMING FARMS FARTHER FASHION FASHIONS FAST FASTED FASTEN FASTENED
FASTENS FASTER FASTEST FASTING FASTS FAT FATAL FATE FATED FATES FATHER FATHERED FATHERS FATHOM
FATHOMED FATHOMS FATIGUE FATIGUED FATIGUES FATING FATS FATTER FATTEST FAUCET FAUCETS FAULT FAULTED
FAULTING FAULTS FAULTY FAUN FAUNA FAUNAS FAUNS FAVOR FAVORED FAVORING FAVORITE FAVORS FAWN FAWNED
FAWNING FAWNS FAX FAXED FAXES FAXING FAZE FAZED FAZES FAZING FEAR FEARED FEARFUL FEARING FEARLESS
FEARS FEAST FEASTED FEASTING FEASTS FEAT FEATHER FEATHERS FEATHERY FEATS FEATURE FEATURED FEATURES
FEBRUARY FED FEDERAL FEDERALS FEDS FEE FEEBLE FEED FEEDER FEEDERS FEEDING FEEDS FEEL FEELER FEELERS
FEELING FEELINGS FEELS FEES FEET FEIGN FEIGNED FEIGNING FEIGNS FEINT FEINTED FEINTING FEINTS FEISTY
FELINE FELINES FELL FELLED FELLING FELLOW FELLOWS FELLS FELT FELTED FELTING FELTS FEMALE FEMALES FEN
FENCE FENCED FENCER FENCERS FENCES FENCING FEND FENDED FENDER FENDERS FENDING FENDS FENNEL FENS
FERAL FERN FERNS FERRET FERRETED FERRETS FERRIED FERRIES FERRY FERRYING FERTILE FERVOR FEST FESTER
FESTERED FESTERS FESTIVAL FESTIVE FESTS FETA FETCH FETCHED FETCHES FETCHING FETE FETED FETES FETING
FEUD FEUDED FEUDING FEUDS FEVER FEVERED FEVERS FEW FEWER FEWEST FEZ FIASCO FIASCOES FIAT FIATS FIB
FIBBED FIBBING FIBER FIBERS FIBS FICKLE FICTION FICTIONS FIDDLE FIDDLED FIDDLES FIDDLING FIDGET
FIDGETED FIDGETS FIELD FIELDED FIELDING FIELDS FIEND FIENDS FIERCE FIERY FIESTA FIESTAS FIFE FIFES
FIFTEEN FIFTEENS FIFTH FIFTHS FIFTIES FIFTY FIG FIGHT FIGHTER FIGHTERS FIGHTING FIGHTS FIGS FIGURE
FIGURED FIGURES FIGURING FILE FILED FILES FILET FILING FILL FILLED FILLER FILLERS FILLET FILLETED
FILLETS FILLIES FILLING FILLS FILLY FILM FILMED FILMING FILMS FILTER FILTERED FILTERS FILTH FILTHY
FIN FINAL FINALE FINALES FINALLY FINALS FINANCE FINANCED FINANCES FINCH FINCHES FIND FINDER FINDERS
FINDING FINDS FINE FINED FINELY FINER FINES FINEST FINGER FINGERS FINING FINISH FINISHED FINISHES
FINITE FINNED FINS FIR FIRE FIRED FIREFLY FIRES FIRESIDE FIREWORK FIRING FIRM FIRMED FIRMER FIRMEST
FIRMING FIRMLY FIRMS FIRS FIRST FIRSTS FISCAL FISCALS FISH FISHED FISHER FISHERS FISHES FISHING
FISHY FIST FISTS FIT FITNESS FITS FITTED FITTER FITTEST FITTING FIVE FIVES FIX FIXED FIXER FIXERS
FIXES FIXING FIXTURE FIXTURES FIZZ FIZZED FIZZES FIZZING FIZZLE FIZZLED FIZZLES FIZZLING FJORD
FJORDS FLAB FLAG FLAGGED FLAGGING FLAGS FLAIL FLAILED FLAILING FLAILS FLAIR FLAIRS FLAK FLAKE FLAKED
FLAKES FLAKING FLAKY FLAME FLAMED FLAMES FLAMING FLAMINGO FLAN FLANK FLANKED FLANKING FLANKS FLANNEL
FLANNELS FLANS FLAP FLAPPED FLAPPING FLAPS FLARE FLARED FLARES FLARING FLASH FLASHED FLASHES
FLASHING FLASHY FLASK FLASKS FLAT FLATLY FLATS FLATTED FLATTEN FLATTENS FLATTER FLATTERS FLAUNT
FLAUNTED FLAUNTS FLAVOR FLAVORED FLAVORS FLAW FLAWED FLAWING FLAWS FLAX FLAY FLAYED FLAYING FLAYS
FLEA FLEAS FLECK FLECKED FLECKING FLECKS FLED FLEE FLEECE FLEECED FLEECES FLEECING FLEEING FLEES
FLEET FLEETED FLEETING FLEETS FLESH FLESHED FLESHES FLEW FLEX FLEXED FLEXES FLEXIBLE FLEXING FLICK
FLICKED FLICKER FLICKERS FLICKING FLICKS FLIED FLIER FLIERS FLIES FLIGHT FLIGHTS FLIMSY FLINCH
FLINCHED FLINCHES FLING FLINGING FLINGS FLINT FLINTS FLIP FLIPPED FLIPPER FLIPPERS FLIPPING FLIPS
FLIRT FLIRTED FLIRTING FLIRTS FLIT FLITS FLITTED FLITTING FLOAT FLOATED FLOATING FLOATS FLOCK
FLOCKED FLOCKING FLOCKS FLOE FLOES FLOG FLOGGED FLOGGING FLOGS FLOOD FLOODED FLOODING FLOODS FLOOR
FLOORED FLOORING FLOORS FLOP FLOPPED FLOPPIES FLOPPING FLOPPY FLOPS FLORA FLORAL FLORAS FLORID
FLORIST FLORISTS FLOSS FLOSSED FLOSSES FLOSSING FLOUR FLOURED FLOURING FLOURISH FLOURS FLOUT FLOUTED
FLOUTING FLOUTS FLOW FLOWED FLOWER FLOWERED FLOWERS FLOWING FLOWN FLOWS FLU FLUE FLUENT FLUES FLUFF
FLUFFED FLUFFING FLUFFS FLUFFY FLUID FLUIDS FLUKE FLUKES FLUNG FLURRIED FLURRIES FLURRY FLUSH
FLUSHED FLUSHES FLUSHING FLUTE FLUTED FLUTES FLUTING FLUTTER FLUTTERS FLUX FLUXED FLUXES FLUXING FLY
FLYER FLYING FOAL FOALED FOALING FOALS FOAM FOAMED FOAMING FOAMS FOAMY FOB FOBBED FOBBING FOBS FOCAL
FOCUS FOCUSED FOCUSES FOCUSING FODDER FODDERS FOE FOES FOG FOGGED FOGGING FOGGY FOGS FOIL FOILED
FOILING FOILS FOLD FOLDED FOLDER FOLDERS FOLDING FOLDS FOLIAGE FOLK FOLKS FOLLIES FOLLOW FOLLOWED
FOLLOWS FOLLY FOND FONDER FONDEST FONDLY FONT FONTS FOOD FOODS FOOL FOOLED FOOLING FOOLISH FOOLS
FOOT FOOTBALL FOOTED FOOTING FOOTINGS FOOTS FOR FORAGE FORAGED FORAGES FORAGING FORAY FORAYED FORAYS
FORBEAR FORBEARS FORBID FORBIDS FORCE FORCED FORCES FORCING FORD FORDED FORDING FORDS FORE FORECAST
FOREHEAD FOREIGN FORES FORESEE FORESEES FOREST FORESTS FOREVER FORFEIT FORFEITS FORGE FORGED FORGER
FORGERS FORGES FORGET FORGETS FORGING FORGIVE FORGIVES FORGO FORGOES FORGOING FORGOT FORK FORKED
FORKING FORKS FORLORN FORM FORMAL FORMALS FORMAT FORMATS FORMED FORMER FORMING FORMS FORMULA
FORMULAS FORT FORTE FORTES FORTH FORTIES FORTIFY FORTS FORTUNE FORTUNES FORTY FORUM FORUMS FORWARD
FORWARDS FOSSIL FOSSILS FOSTER FOSTERED FOSTERS FOUGHT FOUL FOULED FOULING FOULS FOUND FOUNDED
FOUNDER FOUNDERS FOUNDING FOUNDS FOUNTAIN FOUR FOURS FOURTEEN FOURTH FOURTHS FOWL FOWLED FOWLING
FOWLS FOX FOXED FOXES FOXING FOXY FOYER FOYERS FRACTION FRAGILE FRAGMENT FRAGRANT FRAIL FRAME FRAMED
FRAMES FRAMING FRANK FRANKED FRANKS FRANTIC FRAUD FRAUDS FRAY FRAYED FRAYING FRAYS FREAK FREAKED
FREAKING FREAKS FRECKLE FRECKLES FREE FREED FREEDOM FREEDOMS FREEING FREELY FREER FREES FREEST
FREEZE FREEZER FREEZERS FREEZES FREEZING FREIGHT FREIGHTS FRENZIES FRENZY FREQUENT FRESCO FRESCOES
FRESH FRESHEN FRESHENS FRESHER FRET FRETS FRETTED FRETTING FRIAR FRIARS FRIDAY FRIDGE FRIDGES FRIED
FRIEND FRIENDLY FRIENDS FRIES FRIGATE FRIGATES FRIGHT FRIGHTEN FRIGHTS FRIGID FRILL FRILLED FRILLS
FRINGE FRINGED FRINGES FRISK FRISKED FRISKING FRISKS FRISKY FRITTER FRITTERS FRO FROCK FROCKS FROG
FROGS FROLIC FROLICS FROM FROND FRONDS FRONT FRONTED FRONTIER FRONTING FRONTS FROST FROSTED FROSTING
FROSTS FROSTY FROTH FROTHED FROTHING FROTHS FROTHY FROWN FROWNED FROWNING FROWNS FROZE FROZEN FRUGAL
FRUIT FRUITED FRUITS FRUITY FRY FRYER FRYERS FRYING FUDGE FUDGED FUDGES FUDGING FUEL FUELED FUELING
FUELS FULFILL FULFILLS FULL FULLER FULLEST FULLING FULLY FUMBLE FUMBLED FUMBLES FUMBLING FUME FUMED
FUMES FUMING FUN FUNCTION FUND FUNDED FUNDING FUNDS FUNERAL FUNERALS FUNGI FUNGUS FUNK FUNKED
FUNKING FUNKS FUNKY FUNNEL FUNNELED FUNNELS FUNNIER FUNNIES FUNNY FUR FURIES FURIOUS FURL FURLED
FURLING FURLS FURNACE FURNACES FURNISH FURRED FURRING FURROW FURROWED FURROWS FURRY FURS FURTHER
FURTHERS FURY FUSE FUSED FUSES FUSING FUSION FUSIONS FUSS FUSSED FUSSES FUSSING FUSSY FUTILE FUTURE
FUTURES FUZZ FUZZED FUZZES FUZZING FUZZY
GAB GABBED GABBING GABS GADGET GADGETS GAFF GAFFED GAFFING GAFFS GAG GAGGED GAGGING GAGGLE GAGGLES
GAGS GAILY GAIN GAINED GAINING GAINS GAIT GAITER GAITERS GAITS GAL GALA GALAS GALAXIES GALAXY GALE
GALES GALL GALLANT GALLANTS GALLED GALLERY GALLEY GALLEYS GALLING GALLON GALLONS GALLOP GALLOPED
GALLOPS GALLS GALORE GALS GAMBIT GAMBITS GAMBLE GAMBLED GAMBLER GAMBLERS GAMBLES GAMBLING GAME GAMED
GAMER GAMES GAMING GANDER GANDERS GANG GANGED GANGING GANGS GANNET GANNETS GAP GAPE GAPED GAPES
GAPING GAPS GARAGE GARAGED GARAGES GARB GARBAGE GARBED GARBING GARBS GARDEN GARDENED GARDENER
GARDENS GARGLE GARGLED GARGLES GARGLING GARLAND GARLANDS GARLIC GARMENT GARMENTS GARNER GARNERED
GARNERS GARNET GARNETS GARNISH GARRET GARRETS GAS GASES GASH GASHED GASHES GASHING GASP GASPED
GASPING GASPS GASSED GASSING GATE GATED GATES GATEWAY GATEWAYS GATHER GATHERED GATHERS GATING GAUDY
GAUGE GAUGED GAUGES GAUGING GAUNT GAUZE GAVE GAVEL GAVELS GAWK GAWKED GAWKING GAWKS GAY GAZE GAZEBO
GAZEBOS GAZED GAZELLE GAZELLES GAZES GAZING GEAR GEARED GEARING GEARS GECKO GECKOS GEE GEEING GEEK
GEEKS GEES GEESE GEL GELLED GELLING GELS GEM GEMS GENDER GENDERS GENE GENERAL GENERALS GENERIC
GENERICS GENEROUS GENES GENETIC GENETICS GENIAL GENIE GENIES GENIUS GENIUSES GENRE GENRES GENT
GENTLE GENTLED GENTLES GENTLY GENTS GENUINE GERBIL GERBILS GERM GERMS GESTURE GESTURED GESTURES GET
GETAWAY GETAWAYS GETS GETTING GEYSER GEYSERS GHASTLY GHOST GHOSTED GHOSTING GHOSTS GHOUL GHOULS
GIANT GIANTS GIDDY GIFT GIFTED GIFTING GIFTS GIG GIGANTIC GIGGED GIGGING GIGGLE GIGGLED GIGGLES
GIGGLING GIGS GILD GILDED GILDING GILDS GILL GILLS GILT GILTS GIN GINGER GINGERS GINNED GINNING GINS
GIRAFFE GIRAFFES GIRD GIRDED GIRDER GIRDERS GIRDING GIRDS GIRL GIRLS GIRTH GIRTHS GIST GIVE GIVEN
GIVENS GIVER GIVERS GIVES GIVING GLACIER GLACIERS GLAD GLADE GLADES GLADLY GLADS GLAMOUR GLAMOURS
GLANCE GLANCED GLANCES GLANCING GLAND GLANDS GLARE GLARED GLARES GLARING GLASS GLASSED GLASSES
GLASSY GLAZE GLAZED GLAZES GLAZING GLEAM GLEAMED GLEAMING GLEAMS GLEAN GLEANED GLEANING GLEANS GLEE
GLEN GLENS GLIB GLIDE GLIDED GLIDER GLIDERS GLIDES GLIDING GLIMMER GLIMMERS GLIMPSE GLIMPSED
GLIMPSES GLINT GLINTED GLINTING GLINTS GLISTEN GLISTENS GLITCH GLITCHED GLITCHES GLITTER GLITTERS
GLOAT GLOATED GLOATING GLOATS GLOBAL GLOBE GLOBED GLOBES GLOBING GLOOM GLOOMY GLORIED GLORIES
GLORIFY GLORIOUS GLORY GLOSS GLOSSED GLOSSES GLOSSIES GLOSSING GLOSSY GLOVE GLOVED GLOVES GLOVING
GLOW GLOWED GLOWING GLOWS GLUE GLUED GLUES GLUING GLUM GLUT GLUTS GLUTTED GNAT GNATS GNAW GNAWED
GNAWING GNAWS GNOME GNOMES GNU GNUS GO GOAD GOADED GOADING GOADS GOAL GOALS GOAT GOATS GOB GOBBED
GOBBING GOBBLE GOBBLED GOBBLES GOBBLING GOBLET GOBLETS GOBLIN GOBLINS GOBS GOD GODDESS GODS GOES
GOING GOLD GOLDEN GOLDFISH GOLDS GOLF GOLFED GOLFER GOLFERS GOLFING GOLFS GONDOLA GONDOLAS GONE GONG
GONGED GONGING GONGS GOO GOOD GOODBYE GOODBYES GOODNESS GOODS GOOEY GOOF GOOFED GOOFING GOOFS GOOFY
GOON GOONS GOOP GOOSE GOOSED GOOSES GOOSING GOPHER GOPHERS GORE GORED GORES GORGE GORGED GORGEOUS
GORGES GORGING GORILLA GORILLAS GORING GORSE GORY GOSH GOSHAWK GOSHAWKS GOSLING GOSLINGS GOSPEL
GOSPELS GOSSIP GOSSIPED GOSSIPS GOT GOTHIC GOUGE GOUGED GOUGES GOUGING GOURD GOURDS GOURMET GOURMETS
GOUT GOVERN GOVERNED GOVERNS GOWN GOWNED GOWNING GOWNS GRAB GRABBED GRABBING GRABS GRACE GRACED
GRACEFUL GRACES GRACING GRADE GRADED GRADER GRADERS GRADES GRADING GRADUAL GRADUATE GRAFT GRAFTED
GRAFTING GRAFTS GRAIL GRAIN GRAINED GRAINS GRAINY GRAM GRAMMAR GRAMMARS GRAMS GRAND GRANDER GRANDMA
GRANDMAS GRANDPA GRANDPAS GRANDS GRANDSON GRANITE GRANNIES GRANNY GRANT GRANTED GRANTING GRANTS
GRAPE GRAPES GRAPH GRAPHED GRAPHIC GRAPHICS GRAPHING GRAPHS GRAPPLE GRAPPLED GRAPPLES GRASP GRASPED
GRASPING GRASPS GRASS GRASSED GRASSES GRASSY GRATE GRATED GRATEFUL GRATER GRATERS GRATES GRATING
GRAVE GRAVED GRAVEL GRAVELS GRAVES GRAVIES GRAVING GRAVITY GRAVY GRAY GRAYED GRAYER GRAYEST GRAYING
GRAYS GRAZE GRAZED GRAZES GRAZING GREASE GREASED GREASES GREASING GREASY GREAT GREATER GREATLY
GREATS GREBE GREBES GREED GREEDY GREEN GREENED GREENER GREENS GREET GREETED GREETING GREETS GREW
GREY GRID GRIDDLE GRIDDLES GRIDS GRIEF GRIEFS GRIEVE GRIEVED GRIEVES GRIEVING GRILL GRILLE GRILLED
GRILLES GRILLING GRILLS GRIM GRIMACE GRIMACED GRIMACES GRIME GRIMED GRIMES GRIMING GRIMY GRIN GRIND
GRINDING GRINDS GRINNED GRINNING GRINS GRIP GRIPE GRIPED GRIPES GRIPING GRIPPED GRIPPING GRIPS
GRISLY GRIT GRITS GRITTED GRITTING GRITTY GRIZZLY GROAN GROANED GROANING GROANS GROCER GROCERS
GROCERY GROOM GROOMED GROOMING GROOMS GROOVE GROOVED GROOVES GROOVING GROOVY GROPE GROPED GROPES
GROPING GROSS GROSSED GROSSES GROSSING GROTTO GROTTOES GROUND GROUNDED GROUNDS GROUP GROUPED
GROUPING GROUPS GROUSE GROUSED GROUSES GROUSING GROUT GROUTED GROUTING GROUTS GROVE GROVEL GROVELED
GROVELS GROVES GROW GROWER GROWERS GROWING GROWL GROWLED GROWLING GROWLS GROWN GROWS GROWTH GROWTHS
GRUB GRUBBED GRUBBING GRUBBY GRUBS GRUDGE GRUDGED GRUDGES GRUDGING GRUEL GRUFF GRUMBLE GRUMBLED
GRUMBLES GRUMPY GRUNT GRUNTED GRUNTING GRUNTS GUARD GUARDED GUARDIAN GUARDING GUARDS GUAVA GUAVAS
GUESS GUESSED GUESSES GUESSING GUEST GUESTED GUESTS GUFF GUIDANCE GUIDE GUIDED GUIDES GUIDING GUILD
GUILDS GUILE GUILT GUILTY GUISE GUISES GUITAR GUITARS GULF GULFS GULL GULLED GULLIES GULLING GULLS
GULLY GULP GULPED GULPING GULPS GUM GUMDROP GUMDROPS GUMMED GUMMING GUMS GUN GUNK GUNNED GUNNING
GUNS GURGLE GURGLED GURGLES GURGLING GURU GURUS GUSH GUSHED GUSHES GUSHING GUST GUSTED GUSTING GUSTO
GUSTS GUSTY GUT GUTS GUTTED GUTTER GUTTERS GUTTING GUY GUYED GUYS GYM GYMS GYRO GYROS
HA HABIT HABITAT HABITATS HABITS HACK HACKED HACKER HACKERS HACKING HACKS HAD HAG HAGGLE HAGGLED
HAGGLES HAGGLING HAGS HAIKU HAIL HAILED HAILING HAILS HAIR HAIRCUT HAIRCUTS HAIRED HAIRS HAIRY HAKE
HAKES HALE HALED HALES HALF HALFWAY HALING HALL HALLS HALLWAY HALLWAYS HALO HALOED HALOGEN HALOGENS
HALOING HALOS HALT HALTED HALTER HALTERS HALTING HALTS HALVE HALVED HALVES HALVING HAM HAMLET
HAMLETS HAMMED HAMMER HAMMERED HAMMERS HAMMING HAMMOCK HAMMOCKS HAMPER HAMPERED HAMPERS HAMS HAMSTER
HAMSTERS HAND HANDBAG HANDBAGS HANDED HANDFUL HANDFULS HANDING HANDLE HANDLED HANDLES HANDLING HANDS
HANDSOME HANDY HANG HANGAR HANGARS HANGED HANGER HANGERS HANGING HANGS HAPPEN HAPPENED HAPPENS
HAPPIER HAPPILY HAPPY HARBOR HARBORED HARBORS HARD HARDEN HARDENED HARDENS HARDER HARDEST HARDLY
HARDY HARE HARED HARES HARING HARK HARKED HARKING HARKS HARM HARMED HARMFUL HARMING HARMLESS HARMONY
HARMS HARNESS HARP HARPED HARPING HARPS HARRIER HARRIERS HARROW HARROWS HARSH HARSHER HART HARTS
HARVEST HARVESTS HAS HASH HASHED HASHES HASHING HASSLE HASSLED HASSLES HASSLING HASTE HASTED HASTEN
HASTENED HASTENS HASTES HASTING HASTY HAT HATCH HATCHED HATCHES HATCHET HATCHETS HATCHING HATE HATED
HATES HATH HATING HATRED HATREDS HATS HATTED HATTER HATTERS HATTING HAUGHTY HAUL HAULED HAULING
HAULS HAUNT HAUNTED HAUNTING HAUNTS HAVE HAVEN HAVENS HAVES HAVING HAVOC HAWK HAWKED HAWKING HAWKS
HAY HAYED HAYING HAYS HAZARD HAZARDED HAZARDS HAZE HAZED HAZEL HAZELS HAZES HAZIER HAZIEST HAZING
HAZY HE HEAD HEADACHE HEADED HEADER HEADERS HEADING HEADLINE HEADS HEADY HEAL HEALED HEALER HEALERS
HEALING HEALS HEALTH HEALTHY HEAP HEAPED HEAPING HEAPS HEAR HEARD HEARER HEARERS HEARING HEARINGS
HEARS HEART HEARTEN HEARTENS HEARTH HEARTHS HEARTIES HEARTS HEARTY HEAT HEATED HEATER HEATERS HEATH
HEATHER HEATHS HEATING HEATS HEAVE HEAVED HEAVEN HEAVENLY HEAVENS HEAVES HEAVIER HEAVIES HEAVILY
HEAVING HEAVY HECK HECKLE HECKLED HECKLES HECKLING HECTIC HEDGE HEDGED HEDGEHOG HEDGES HEDGING HEED
HEEDED HEEDING HEEDS HEEL HEELED HEELING HEELS HEFT HEFTED HEFTING HEFTS HEFTY HEIGHT HEIGHTS HEIR
HEIRS HEIST HEISTED HEISTS HELD HELIUM HELIX HELL HELLO HELLOS HELM HELMET HELMETS HELMS HELP HELPED
HELPER HELPERS HELPFUL HELPING HELPS HEM HEMMED HEMMING HEMP HEMS HEN HENCE HENS HER HERALD HERALDED
HERALDS HERB HERBAL HERBALS HERBS HERD HERDED HERDER HERDERS HERDING HERDS HERE HEREBY HERESIES
HERESY HERITAGE HERMIT HERMITS HERO HEROES HEROIC HEROICS HEROINE HEROINES HEROISM HERON HERONS
HERRING HERRINGS HERS HERSELF HEW HEWED HEWING HEWN HEWS HEX HEXED HEXES HEXING HEY HI HICCUP
HICCUPED HICCUPS HID HIDDEN HIDE HIDED HIDES HIDING HIGH HIGHER HIGHEST HIGHLAND HIGHLY HIGHS
HIGHWAY HIGHWAYS HIJACK HIJACKED HIJACKS HIKE HIKED HIKER HIKERS HIKES HIKING HILL HILLS HILLSIDE
HILLTOP HILLTOPS HILLY HILT HILTS HIM HIMS HIMSELF HIND HINDER HINDERED HINDERS HINDS HINGE HINGED
HINGES HINGING HINT HINTED HINTING HINTS HIP HIPPED HIPPING HIPPO HIPPOS HIPS HIRE HIRED HIRES
HIRING HIS HISS HISSED HISSES HISSING HISTORY HIT HITCH HITCHED HITCHES HITCHING HITS HITTER HITTERS
HITTING HIVE HIVED HIVES HIVING HOARD HOARDED HOARDING HOARDS HOARSE HOAX HOAXED HOAXES HOAXING HOB
HOBBIES HOBBLE HOBBLED HOBBLES HOBBLING HOBBY HOBO HOBOS HOBS HOCK HOCKED HOCKEY HOCKING HOCKS HOE
HOED HOES HOG HOGGED HOGGING HOGS HOIST HOISTED HOISTING HOISTS HOLD HOLDER HOLDERS HOLDING HOLDS
HOLE HOLED HOLES HOLIDAY HOLIDAYS HOLIER HOLIEST HOLING HOLLER HOLLERED HOLLERS HOLLIES HOLLOW
HOLLOWED HOLLOWS HOLLY HOLSTER HOLSTERS HOLY HOMAGE HOMAGES HOME HOMED HOMELAND HOMELESS HOMELY
HOMES HOMESICK HOMEWARD HOMEWORK HOMING HONE HONED HONES HONEST HONESTLY HONESTY HONEY HONEYED
HONEYS HONING HONK HONKED HONKING HONKS HONOR HONORED HONORING HONORS HOOD HOODED HOODIE HOODIES
HOODING HOODS HOOF HOOFED HOOFING HOOFS HOOK HOOKED HOOKING HOOKS HOOP HOOPED HOOPING HOOPOE HOOPS
HOORAY HOOT HOOTED HOOTING HOOTS HOP HOPE HOPED HOPEFUL HOPEFULS HOPES HOPING HOPPED HOPPER HOPPERS
HOPPING HOPS HORDE HORDED HORDES HORIZON HORIZONS HORN HORNED HORNET HORNETS HORNS HORRIBLE HORRID
HORROR HORRORS HORSE HORSED HORSES HORSING HOSE HOSED HOSES HOSING HOSPITAL HOST HOSTAGE HOSTAGES
HOSTED HOSTEL HOSTELS HOSTILE HOSTILES HOSTING HOSTS HOT HOTEL HOTELS HOTS HOTTED HOTTER HOTTEST
HOTTING HOUND HOUNDED HOUNDING HOUNDS HOUR HOURLY HOURS HOUSE HOUSED HOUSES HOUSING HOVEL HOVELS
HOVER HOVERED HOVERING HOVERS HOW HOWEVER HOWL HOWLED HOWLING HOWLS HOWS HUB HUBBUB HUBBUBS HUBS
HUDDLE HUDDLED HUDDLES HUDDLING HUE HUED HUES HUFF HUFFED HUFFING HUFFS HUG HUGE HUGGED HUGGING HUGS
HUH HULA HULAS HULK HULKING HULKS HULL HULLED HULLING HULLS HUM HUMAN HUMANE HUMANITY HUMANS HUMBLE
HUMBLED HUMBLES HUMBLING HUMID HUMMED HUMMING HUMOR HUMORED HUMORING HUMORS HUMP HUMPED HUMPING
HUMPS HUMS HUNCH HUNCHED HUNCHES HUNCHING HUNDRED HUNDREDS HUNG HUNGER HUNGERED HUNGERS HUNGRY HUNK
HUNKER HUNKERED HUNKERS HUNKS HUNT HUNTED HUNTER HUNTERS HUNTING HUNTS HURDLE HURDLED HURDLES
HURDLING HURL HURLED HURLING HURLS HURRAY HURRIED HURRIES HURRY HURRYING HURT HURTFUL HURTING HURTLE
HURTLED HURTLES HURTLING HURTS HUSBAND HUSBANDS HUSH HUSHED HUSHES HUSHING HUSK HUSKED HUSKIES
HUSKING HUSKS HUSKY HUSTLE HUSTLED HUSTLES HUSTLING HUT HUTCH HUTCHES HUTS HYBRID HYBRIDS HYDRANT
HYDRANTS HYENA HYENAS HYGIENE HYMN HYMNED HYMNING HYMNS HYPE HYPED HYPER HYPES HYPHEN HYPHENS HYPING
I IBEX IBEXES IBIS IBISES ICE ICEBERG ICEBERGS ICED ICES ICICLE ICICLES ICIER ICIEST ICILY ICING
ICINGS ICON ICONIC ICONS ICY ID IDEA IDEAL IDEALLY IDEALS IDEAS IDENTITY IDIOM IDIOMS IDIOT IDIOTS
IDLE IDLED IDLES IDLING IDLY IDOL IDOLS IDS IF IFFY IFS IGLOO IGLOOS IGNITE IGNITED IGNITES IGNITING
IGNORE IGNORED IGNORES IGNORING IGUANA IGUANAS ILK ILKS ILL ILLEGAL ILLEGALS ILLNESS ILLS ILLUSION
IMAGE IMAGED IMAGES IMAGINE IMAGINED IMAGINES IMAGING IMITATE IMITATED IMITATES IMMENSE IMMERSE
IMMERSED IMMERSES IMMUNE IMP IMPACT IMPACTED IMPACTS IMPAIR IMPAIRED IMPAIRS IMPART IMPARTED IMPARTS
IMPEDE IMPEDED IMPEDES IMPEDING IMPISH IMPLIED IMPLIES IMPLY IMPLYING IMPORT IMPORTED IMPORTS IMPOSE
IMPOSED IMPOSES IMPOSING IMPRESS IMPRINT IMPRINTS IMPROVE IMPROVED IMPROVES IMPS IMPULSE IMPULSES
IMPURE IN INANE INCENSE INCENSED INCENSES INCH INCHED INCHES INCHING INCITE INCITED INCITES INCITING
INCLINE INCLINED INCLINES INCLUDE INCLUDED INCLUDES INCOME INCOMES INCREASE INDEED INDENT INDENTED
INDENTS INDEX INDEXED INDEXES INDEXING INDIGO INDOOR INDOORS INDUCE INDUCED INDUCES INDUCING INDULGE
INDULGED INDULGES INDUSTRY INEPT INERT INERTIA INFANT INFANTS INFECT INFECTED INFECTS INFER INFERNO
INFERNOS INFERRED INFERS INFEST INFESTED INFESTS INFINITE INFLATE INFLATED INFLATES INFLICT INFLICTS
INFO INFORM INFORMED INFORMS INFUSE INFUSED INFUSES INFUSING INGEST INGESTED INGESTS INGOT INGOTS
INHABIT INHABITS INHALE INHALED INHALES INHALING INHERIT INHERITS INITIAL INITIALS INJECT INJECTED
INJECTS INJURE INJURED INJURES INJURIES INJURING INJURY INK INKED INKING INKJET INKLING INKLINGS
INKS INKY INLAND INLAY INLAYING INLAYS INLET INLETS INMATE INMATES INN INNATE INNER INNING INNOCENT
INNS INPUT INPUTS INPUTTED INQUIRE INQUIRED INQUIRES INQUIRY INSANE INSECT INSECTS INSERT INSERTED
INSERTS INSET INSETS INSIDE INSIDES INSIGHT INSIGHTS INSIST INSISTED INSISTS INSOLE INSOLES INSPECT
INSPECTS INSPIRE INSPIRED INSPIRES INSTALL INSTALLS INSTANCE INSTANT INSTANTS INSTEAD INSTINCT
INSULAR INSULT INSULTED INSULTS INSURE INSURED INSURES INSURING INTACT INTAKE INTAKES INTEGER
INTEGERS INTEND INTENDED INTENDS INTENSE INTENT INTENTS INTEREST INTERIM INTERIOR INTERN INTERNAL
INTERNED INTERNET INTERNS INTO INTRO INTROS INTRUDE INTRUDED INTRUDES INVADE INVADED INVADES
INVADING INVALID INVALIDS INVENT INVENTED INVENTOR INVENTS INVERSE INVERSES INVERT INVERTED INVERTS
INVEST INVESTED INVESTS INVITE INVITED INVITES INVITING INVOICE INVOICED INVOICES INVOKE INVOKED
INVOKES INVOKING INVOLVE INVOLVED INVOLVES INWARD INWARDS IODINE ION IONS IOTA IOTAS IRATE IRE IRIS
IRISES IRK IRKED IRKING IRKS IRON IRONED IRONIC IRONIES IRONING IRONS IRONY IS ISLAND ISLANDS ISLE
ISLES ISLET ISLETS ISOLATE ISOLATED ISOLATES ISSUE ISSUED ISSUES ISSUING IT ITALIC ITALICS ITCH
ITCHED ITCHES ITCHING ITCHY ITEM ITEMS ITS ITSELF IVIED IVIES IVORIES IVORY IVY
JAB JABBED JABBING JABS JACK JACKAL JACKALS JACKDAW JACKDAWS JACKED JACKET JACKETS JACKING JACKPOT
JACKPOTS JACKS JADE JADED JADES JADING JAGGED JAGUAR JAGUARS JAIL JAILED JAILER JAILERS JAILING
JAILS JAM JAMB JAMBS JAMMED JAMMING JAMS JANGLE JANGLED JANGLES JANGLING JANITOR JANITORS JANUARY
JAR JARGON JARRED JARRING JARS JASMINE JASMINES JASPER JAUNT JAUNTED JAUNTS JAUNTY JAVA JAVELIN
JAVELINS JAW JAWED JAWING JAWS JAY JAYS JAZZ JAZZED JAZZES JAZZING JEALOUS JEALOUSY JEANS JEEP JEEPS
JEER JEERED JEERING JEERS JELLIED JELLIES JELLY JERK JERKED JERKING JERKS JERSEY JERSEYS JEST JESTED
JESTER JESTERS JESTING JESTS JET JETS JETTED JETTIES JETTING JETTY JEWEL JEWELED JEWELRY JEWELS JIB
JIBBED JIBBING JIBE JIBED JIBES JIBING JIBS JIG JIGGED JIGGING JIGGLE JIGGLED JIGGLES JIGGLING JIGS
JIGSAW JIGSAWS JILT JILTED JILTING JILTS JINGLE JINGLED JINGLES JINGLING JINX JINXED JINXES JINXING
JIVE JIVED JIVES JIVING JOB JOBBED JOBBING JOBS JOCKEY JOCKEYED JOCKEYS JOG JOGGED JOGGER JOGGERS
JOGGING JOGS JOIN JOINED JOINER JOINERS JOINING JOINS JOINT JOINTED JOINTS JOIST JOISTS JOKE JOKED
JOKER JOKERS JOKES JOKING JOLLIED JOLLIES JOLLY JOLT JOLTED JOLTING JOLTS JOSTLE JOSTLED JOSTLES
JOSTLING JOT JOTS JOTTED JOTTING JOURNAL JOURNALS JOURNEY JOURNEYS JOUST JOUSTED JOUSTING JOUSTS
JOVIAL JOWL JOWLS JOY JOYED JOYFUL JOYING JOYOUS JOYS JUBILEE JUBILEES JUDGE JUDGED JUDGES JUDGING
JUDO JUG JUGGED JUGGING JUGGLE JUGGLED JUGGLER JUGGLERS JUGGLES JUGGLING JUGS JUICE JUICED JUICES
JUICING JUICY JULY JUMBLE JUMBLED JUMBLES JUMBLING JUMBO JUMBOS JUMP JUMPED JUMPER JUMPERS JUMPING
JUMPS JUMPY JUNCO JUNCOS JUNCTION JUNE JUNGLE JUNGLES JUNIOR JUNIORS JUNIPER JUNIPERS JUNK JUNKED
JUNKING JUNKS JURIES JUROR JURORS JURY JUST JUSTICE JUSTICES JUSTIFY JUSTLY JUT JUTE JUTS JUTTED
JUTTING
KALE KANGAROO KARATE KARMA KART KARTS KAYAK KAYAKED KAYAKING KAYAKS KEBAB KEBABS KEEL KEELED KEELING
KEELS KEEN KEENED KEENER KEENEST KEENING KEENS KEEP KEEPER KEEPERS KEEPING KEEPS KEG KEGS KELP KEN
KENNED KENNEL KENNELS KENNING KENS KEPT KERNEL KERNELS KESTREL KESTRELS KETCHUP KETTLE KETTLES KEY
KEYBOARD KEYED KEYHOLE KEYHOLES KEYING KEYS KHAKI KHAKIS KICK KICKED KICKER KICKERS KICKING KICKS
KID KIDDED KIDDING KIDNAP KIDNAPS KIDNEY KIDNEYS KIDS KILL KILLED KILLER KILLERS KILLING KILLS KILN
KILNED KILNING KILNS KILO KILOS KILT KILTED KILTS KIMONO KIMONOS KIN KIND KINDER KINDEST KINDLE
KINDLED KINDLES KINDLING KINDLY KINDNESS KINDRED KINDS KINETIC KINETICS KING KINGDOM KINGDOMS KINGS
KINK KINKED KINKING KINKS KINSHIP KIOSK KIOSKS KIPPER KIPPERS KISS KISSED KISSES KISSING KIT KITCHEN
KITCHENS KITE KITED KITES KITING KITS KITTED KITTEN KITTENS KITTIES KITTING KITTY KIWI KIWIS KNACK
KNACKS KNAVE KNAVES KNEAD KNEADED KNEADING KNEADS KNEE KNEED KNEEING KNEEL KNEELING KNEELS KNEES
KNELT KNEW KNIFE KNIFED KNIFES KNIFING KNIGHT KNIGHTED KNIGHTS KNIT KNITS KNITTED KNITTING KNIVES
KNOB KNOBS KNOCK KNOCKED KNOCKING KNOCKS KNOLL KNOLLS KNOT KNOTS KNOTTED KNOTTING KNOW KNOWING KNOWN
KNOWS KNUCKLE KNUCKLED KNUCKLES KOALA KOALAS
LAB LABEL LABELED LABELING LABELS LABOR LABORED LABORING LABORS LABS LACE LACED LACES LACING LACK
LACKED LACKING LACKS LACQUER LACQUERS LACY LAD LADDER LADDERS LADEN LADIES LADLE LADLED LADLES
LADLING LADS LADY LADYBUG LADYBUGS LAG LAGER LAGERS LAGGED LAGGING LAGOON LAGOONS LAGS LAID LAIN
LAIR LAIRS LAKE LAKES LAMA LAMAS LAMB LAMBED LAMBING LAMBS LAME LAMED LAMENT LAMENTED LAMENTS LAMES
LAMING LAMP LAMPS LANCE LANCED LANCES LANCING LAND LANDED LANDER LANDING LANDLORD LANDMARK LANDS
LANE LANES LANGUAGE LANK LANKY LANTERN LANTERNS LAP LAPEL LAPELS LAPPED LAPPING LAPS LAPSE LAPSED
LAPSES LAPSING LAPTOP LAPTOPS LAPWING LAPWINGS LARCH LARCHES LARD LARDED LARDER LARDERS LARDING
LARDS LARGE LARGELY LARGER LARGES LARGEST LARK LARKED LARKING LARKS LARVA LASER LASERS LASH LASHED
LASHES LASHING LASS LASSES LASSO LASSOED LASSOING LASSOS LAST LASTED LASTING LASTLY LASTS LATCH
LATCHED LATCHES LATCHING LATE LATELY LATENT LATER LATERAL LATERALS LATEST LATH LATHE LATHED LATHER
LATHERED LATHERS LATHES LATHING LATHS LATTE LATTER LATTES LATTICE LATTICES LAUD LAUDED LAUDING LAUDS
LAUGH LAUGHED LAUGHING LAUGHS LAUGHTER LAUNCH LAUNCHED LAUNCHES LAUNDER LAUNDERS LAUNDRY LAUREL
LAURELS LAVA LAVENDER LAVISH LAVISHED LAVISHES LAW LAWFUL LAWN LAWNS LAWS LAWYER LAWYERS LAX LAY
LAYER LAYERED LAYERING LAYERS LAYING LAYOUT LAYOUTS LAYS LAZE LAZED LAZES LAZIED LAZIER LAZIES
LAZIEST LAZILY LAZING LAZY LAZYING LEA LEAD LEADED LEADER LEADERS LEADING LEADS LEAF LEAFED LEAFING
LEAFLET LEAFLETS LEAFS LEAFY LEAGUE LEAGUED LEAGUES LEAK LEAKED LEAKING LEAKS LEAKY LEAN LEANED
LEANER LEANEST LEANING LEANS LEANT LEAP LEAPED LEAPING LEAPS LEAPT LEARN LEARNED LEARNER LEARNERS
LEARNING LEARNS LEARNT LEAS LEASE LEASED LEASES LEASH LEASHED LEASHES LEASHING LEASING LEAST LEATHER
LEATHERS LEAVE LEAVED LEAVES LEAVING LECTERN LECTERNS LECTURE LECTURED LECTURES LED LEDGE LEDGER
LEDGERS LEDGES LEE LEECH LEECHED LEECHES LEECHING LEEK LEEKS LEER LEERED LEERING LEERS LEES LEFT
LEFTS LEG LEGACIES LEGACY LEGAL LEGALS LEGEND LEGENDS LEGGED LEGGING LEGIBLE LEGION LEGIONS LEGS
LEISURE LEMON LEMONADE LEMONS LEMUR LEMURS LEND LENDER LENDERS LENDING LENDS LENGTH LENGTHS LENGTHY
LENIENT LENS LENSES LENT LENTIL LENTILS LEOPARD LEOPARDS LESS LESSEN LESSENED LESSENS LESSER LESSON
LESSONS LEST LET LETHAL LETS LETTER LETTERED LETTERS LETTING LETTUCE LETTUCES LEVEL LEVELED LEVELING
LEVELS LEVER LEVERED LEVERING LEVERS LEVIED LEVIES LEVY LEVYING LIABLE LIAR LIARS LIBEL LIBELED
LIBELS LIBERAL LIBERALS LIBERTY LIBRARY LICE LICENSE LICENSED LICENSES LICHEN LICHENS LICK LICKED
LICKING LICKS LID LIDDED LIDS LIE LIED LIEN LIES LIEU LIFE LIFETIME LIFT LIFTED LIFTER LIFTERS
LIFTING LIFTS LIGHT LIGHTED LIGHTEN LIGHTENS LIGHTER LIGHTERS LIGHTING LIGHTLY LIGHTS LIKE LIKED
LIKELY LIKEN LIKENED LIKENING LIKENS LIKES LIKEWISE LIKING LILAC LILACS LILIES LILO LILOS LILT
LILTED LILTING LILTS LILY LIMB LIMBER LIMBERED LIMBERS LIMBO LIMBOS LIMBS LIME LIMED LIMES LIMING
LIMIT LIMITED LIMITING LIMITS LIMO LIMOS LIMP LIMPED LIMPET LIMPETS LIMPING LIMPS LINE LINEAR LINED
LINEN LINENS LINER LINERS LINES LINGER LINGERED LINGERS LINGO LINGOES LINING LININGS LINK LINKED
LINKING LINKS LINNET LINNETS LINT LINTED LINTING LINTS LION LIONESS LIONS LIP LIPPED LIPS LIQUID
LIQUIDS LIQUOR LIQUORS LISP LISPED LISPING LISPS LIST LISTED LISTEN LISTENED LISTENS LISTING LISTS
LIT LITER LITERAL LITERALS LITERS LITHE LITTER LITTERED LITTERS LITTLE LIVE LIVED LIVELY LIVER
LIVERS LIVES LIVID LIVING LIVINGS LIZARD LIZARDS LLAMA LLAMAS LOAD LOADED LOADER LOADERS LOADING
LOADS LOAF LOAFED LOAFER LOAFERS LOAFING LOAFS LOAM LOAN LOANED LOANING LOANS LOATH LOATHE LOATHED
LOATHES LOATHING LOAVES LOB LOBBED LOBBIED LOBBIES LOBBING LOBBY LOBBYING LOBE LOBED LOBES LOBS
LOBSTER LOBSTERS LOCAL LOCALE LOCALES LOCALS LOCATE LOCATED LOCATES LOCATING LOCATION LOCH LOCK
LOCKED LOCKER LOCKERS LOCKET LOCKETS LOCKING LOCKS LOCUST LOCUSTS LODE LODES LODGE LODGED LODGER
LODGERS LODGES LODGING LOFT LOFTED LOFTING LOFTS LOFTY LOG LOGGED LOGGER LOGGERS LOGGING LOGIC
LOGICAL LOGO LOGOS LOGS LOIN LOINS LOLL LOLLED LOLLING LOLLS LONE LONELY LONER LONERS LONESOME LONG
LONGED LONGER LONGEST LONGING LONGS LOO LOOK LOOKED LOOKING LOOKOUT LOOKOUTS LOOKS LOOM LOOMED
LOOMING LOOMS LOON LOONS LOOP LOOPED LOOPING LOOPS LOOS LOOSE LOOSED LOOSEN LOOSENED LOOSENS LOOSER
LOOSES LOOSEST LOOSING LOOT LOOTED LOOTING LOOTS LOP LOPE LOPED LOPES LOPING LOPPED LOPPING LOPS
LORD LORDED LORDING LORDS LORE LORRIES LORRY LOSE LOSER LOSERS LOSES LOSING LOSS LOSSES LOST LOT
LOTION LOTIONS LOTS LOTTERY LOTUS LOTUSES LOUD LOUDER LOUDEST LOUDLY LOUNGE LOUNGED LOUNGES LOUNGING
LOUSE LOUSED LOUSES LOUSING LOUSY LOUT LOUTS LOVABLE LOVE LOVED LOVELIES LOVELY LOVER LOVERS LOVES
LOVING LOW LOWED LOWER LOWERED LOWERING LOWERS LOWEST LOWING LOWLY LOWS LOYAL LOYALTY LUCID LUCK
LUCKED LUCKIER LUCKILY LUCKING LUCKS LUCKY LUG LUGE LUGES LUGGAGE LUGGED LUGGING LUGS LULL LULLABY
LULLED LULLING LULLS LUMBER LUMBERED LUMBERS LUMINOUS LUMP LUMPED LUMPING LUMPS LUMPY LUNAR LUNCH
LUNCHED LUNCHES LUNCHING LUNG LUNGE LUNGED LUNGES LUNGING LUNGS LURCH LURCHED LURCHES LURCHING LURE
LURED LURES LURID LURING LURK LURKED LURKING LURKS LUSH LUSHES LUST LUSTED LUSTER LUSTING LUSTS LUTE
LUTES LUXURIES LUXURY LYE LYING LYNX LYNXES LYRE LYRES LYRIC LYRICS
MA MACAW MACAWS MACE MACED MACES MACHINE MACHINED MACHINES MACING MACRO MACROS MAD MADAM MADAMS
MADDEN MADDENED MADDENS MADDER MADDEST MADDING MADE MADLY MADNESS MADS MAGAZINE MAGENTA MAGIC
MAGICAL MAGICIAN MAGICS MAGMA MAGNET MAGNETIC MAGNETS MAGNIFY MAGPIE MAGPIES MAID MAIDEN MAIDENS
MAIDS MAIL MAILBOX MAILED MAILER MAILERS MAILING MAILS MAIM MAIMED MAIMING MAIMS MAIN MAINLY MAINS
MAINTAIN MAIZE MAIZES MAJESTY MAJOR MAJORED MAJORING MAJORITY MAJORS MAKE MAKER MAKERS MAKES MAKEUP
MAKEUPS MAKING MALE MALES MALICE MALL MALLARD MALLARDS MALLET MALLETS MALLS MALT MALTED MALTING
MALTS MAMA MAMAS MAMMAL MAMMALS MAMMOTH MAMMOTHS MAN MANAGE MANAGED MANAGER MANAGERS MANAGES
MANAGING MANDATE MANDATED MANDATES MANE MANED MANES MANGER MANGERS MANGLE MANGLED MANGLES MANGLING
MANGO MANGOES MANIA MANIAC MANIACS MANIAS MANIC MANICS MANKIND MANLY MANNED MANNER MANNERS MANNING
MANOR MANORS MANS MANSION MANSIONS MANTEL MANTELS MANTIS MANTISES MANTLE MANTLED MANTLES MANTRA
MANTRAS MANUAL MANUALS MANURE MANURED MANURES MANY MAP MAPLE MAPLES MAPPED MAPPING MAPS MAR MARATHON
MARBLE MARBLED MARBLES MARCH MARCHED MARCHES MARCHING MARE MARES MARGIN MARGINS MARINA MARINAS
MARINE MARINES MARITAL MARK MARKED MARKER MARKERS MARKET MARKETED MARKETS MARKING MARKS MAROON
MAROONED MAROONS MARRED MARRIAGE MARRIED MARRIEDS MARRIES MARRING MARROW MARROWS MARRY MARRYING MARS
MARSH MARSHAL MARSHALS MARSHES MARSHY MART MARTEN MARTENS MARTIAL MARTIN MARTINS MARTS MARTYR
MARTYRED MARTYRS MARVEL MARVELED MARVELS MASCOT MASCOTS MASH MASHED MASHES MASHING MASK MASKED
MASKING MASKS MASON MASONS MASS MASSAGE MASSAGED MASSAGES MASSED MASSES MASSING MASSIVE MAST MASTED
MASTER MASTERED MASTERS MASTERY MASTS MAT MATCH MATCHED MATCHES MATCHING MATE MATED MATERIAL MATES
MATH MATHS MATINEE MATINEES MATING MATRIX MATRON MATRONS MATS MATTE MATTED MATTER MATTERED MATTERS
MATTES MATTING MATTRESS MATURE MATURED MATURES MATURING MAUL MAULED MAULING MAULS MAUVE MAW MAWS
MAXIM MAXIMS MAXIMUM MAXIMUMS MAY MAYBE MAYBES MAYHEM MAYO MAYOR MAYORS MAZE MAZES ME MEAD MEADOW
MEADOWS MEAGER MEAL MEALS MEAN MEANDER MEANDERS MEANER MEANEST MEANING MEANINGS MEANS MEANT MEANTIME
MEASURE MEASURED MEASURES MEAT MEATS MEATY MECHANIC MEDAL MEDALS MEDDLE MEDDLED MEDDLES MEDDLING
MEDIA MEDIAN MEDIANS MEDIAS MEDIC MEDICAL MEDICALS MEDICINE MEDICS MEDIUM MEDIUMS MEDLEY MEDLEYS
MEEK MEET MEETING MEETINGS MEETS MEGA MELD MELDED MELDING MELDS MELLOW MELLOWED MELLOWS MELODIES
MELODY MELON MELONS MELT MELTED MELTING MELTS MEMBER MEMBERS MEME MEMENTO MEMENTOS MEMES MEMO MEMOIR
MEMOIRS MEMORIAL MEMORIES MEMORY MEMOS MEN MENACE MENACED MENACES MENACING MEND MENDED MENDING MENDS
MENIAL MENIALS MENTAL MENTION MENTIONS MENTOR MENTORED MENTORS MENU MENUS MEOW MEOWED MEOWING MEOWS
MERCHANT MERCIES MERCURY MERCY MERE MERELY MERES MERGE MERGED MERGER MERGERS MERGES MERGING MERIT
MERITED MERITING MERITS MERLIN MERMAID MERMAIDS MERRIER MERRY MESA MESAS MESH MESHED MESHES MESHING
MESS MESSAGE MESSAGED MESSAGES MESSED MESSES MESSING MESSY MET METAL METALED METALS METEOR METEORS
METER METERED METERING METERS METHOD METHODS METRIC METRICS METRO METROS MEW MEWED MEWING MEWS MICA
MICE MICROBE MICROBES MID MIDAIR MIDDAY MIDDLE MIDDLES MIDGE MIDGES MIDNIGHT MIDST MIDWAY MIDWAYS
MIGHT MIGHTY MIGRANT MIGRANTS MIGRATE MIGRATED MIGRATES MILD MILDER MILDEST MILDEW MILDEWS MILDLY
MILE MILEAGE MILEAGES MILES MILK MILKED MILKING MILKS MILKY MILL MILLED MILLER MILLERS MILLET
MILLING MILLION MILLIONS MILLS MIME MIMED MIMES MIMIC MIMICKED MIMICS MIMING MINCE MINCED MINCES
MINCING MIND MINDED MINDFUL MINDING MINDS MINE MINED MINER MINERAL MINERALS MINERS MINES MINGLE
MINGLED MINGLES MINGLING MINI MINIMAL MINIMUM MINIMUMS MINING MINION MINIONS MINIS MINK MINKS MINNOW
MINNOWS MINOR MINORED MINORS MINT MINTED MINTING MINTS MINTY MINUS MINUSES MINUTE MINUTED MINUTES
MIRACLE MIRACLES MIRAGE MIRAGES MIRE MIRED MIRES MIRING MIRROR MIRRORED MIRRORS MIRTH MISCHIEF MISER
MISERIES MISERS MISERY MISFIT MISFITS MISHAP MISHAPS MISLAY MISLAYS MISLEAD MISLEADS MISS MISSED
MISSES MISSILE MISSILES MISSING MISSION MISSIONS MIST MISTAKE MISTAKES MISTED MISTER MISTERS MISTING
MISTS MISTY MISUSE MISUSED MISUSES MISUSING MITE MITES MITT MITTEN MITTENS MITTS MIX MIXED MIXER
MIXERS MIXES MIXING MIXTURE MIXTURES MOAN MOANED MOANING MOANS MOAT MOATED MOATS MOB MOBBED MOBBING
MOBILE MOBILES MOBS MOCHA MOCK MOCKED MOCKING MOCKS MODE MODEL MODELED MODELING MODELS MODEM MODEMS
MODERN MODERNS MODES MODEST MODESTY MODIFIED MODIFIES MODIFY MODULE MODULES MOIST MOISTEN MOISTENS
MOISTURE MOLAR MOLARS MOLD MOLDED MOLDING MOLDS MOLE MOLES MOLLUSK MOLLUSKS MOLT MOLTED MOLTEN
MOLTING MOLTS MOM MOMENT MOMENTS MOMMIES MOMMY MOMS MONARCH MONDAY MONEY MONEYED MONEYS MONITOR
MONITORS MONK MONKEY MONKEYED MONKEYS MONKS MONO MONSOON MONSOONS MONSTER MONSTERS MONTH MONTHLY
MONTHS MOO MOOD MOODS MOODY MOOED MOOING MOON MOONBEAM MOONED MOONING MOONLIT MOONS MOOR MOORED
MOORHEN MOORHENS MOORING MOORS MOOS MOOSE MOOT MOOTED MOOTING MOOTS MOP MOPE MOPED MOPEDS MOPES
MOPING MOPPED MOPPING MOPS MORAL MORALE MORALS MORBID MORE MORES MORN MORNING MORNINGS MORNS MORPH
MORPHED MORPHING MORPHS MORSEL MORSELS MORTAL MORTALS MORTAR MORTARS MOSAIC MOSAICS MOSQUE MOSQUES
MOSQUITO MOSS MOSSES MOSSY MOST MOSTLY MOTE MOTEL MOTELS MOTES MOTH MOTHER MOTHERED MOTHERS MOTHS
MOTIF MOTIFS MOTION MOTIONED MOTIONS MOTIVE MOTIVES MOTLEY MOTLEYS MOTOR MOTORED MOTORING MOTORS
MOTTO MOTTOES MOUND MOUNDED MOUNDS MOUNT MOUNTAIN MOUNTED MOUNTING MOUNTS MOURN MOURNED MOURNING
MOURNS MOUSE MOUSED MOUSES MOUSING MOUSSE MOUSSED MOUSSES MOUTH MOUTHED MOUTHING MOUTHS MOVE MOVED
MOVEMENT MOVER MOVERS MOVES MOVIE MOVIES MOVING MOW MOWED MOWER MOWERS MOWING MOWN MOWS MUCH MUCK
MUCKED MUCKING MUCKS MUD MUDDIED MUDDIES MUDDLE MUDDLED MUDDLES MUDDLING MUDDY MUDDYING MUFFIN
MUFFINS MUFFLE MUFFLED MUFFLES MUFFLING MUG MUGGED MUGGING MUGS MULCH MULCHED MULCHES MULCHING MULE
MULES MULL MULLED MULLING MULLS MULTIPLY MUM MUMBLE MUMBLED MUMBLES MUMBLING MUMMIES MUMMY MUMS
MUNCH MUNCHED MUNCHES MUNCHING MUNDANE MUNDANES MURAL MURALS MURDER MURDERED MURDERS MURK MURKS
MURKY MURMUR MURMURED MURMURS MUSCLE MUSCLED MUSCLES MUSCLING MUSE MUSED MUSES MUSEUM MUSEUMS MUSH
MUSHED MUSHES MUSHING MUSHROOM MUSHY MUSIC MUSICAL MUSICALS MUSICIAN MUSICS MUSING MUSK MUSKET
MUSKETS MUSLIN MUSSEL MUSSELS MUST MUSTANG MUSTANGS MUSTARD MUSTER MUSTERED MUSTERS MUSTS MUSTY
MUTANT MUTANTS MUTATE MUTATED MUTATES MUTATING MUTE MUTED MUTES MUTING MUTINIED MUTINIES MUTINY MUTT
MUTTER MUTTERED MUTTERS MUTTON MUTTS MUTUAL MUZZLE MUZZLED MUZZLES MUZZLING MY MYRIAD MYRIADS MYSELF
MYSTERY MYSTIC MYSTICS MYSTIFY MYTH MYTHS
NAB NABBED NABBING NABS NAG NAGGED NAGGING NAGS NAIL NAILED NAILING NAILS NAIVE NAKED NAME NAMED
NAMELY NAMES NAMING NANNIES NANNY NAP NAPE NAPES NAPKIN NAPKINS NAPPED NAPPING NAPS NARRATE NARRATED
NARRATES NARROW NARROWED NARROWS NASAL NASALS NASTY NATION NATIONAL NATIONS NATIVE NATIVES NATURAL
NATURALS NATURE NATURES NAUGHTY NAUSEA NAVAL NAVE NAVEL NAVELS NAVES NAVIES NAVIGATE NAVY NAY NAYS
NEAR NEARBY NEARED NEARER NEAREST NEARING NEARLY NEARS NEAT NEATER NEATEST NEATLY NEBULA NECK NECKED
NECKING NECKLACE NECKS NECTAR NEED NEEDED NEEDING NEEDLE NEEDLED NEEDLES NEEDLING NEEDS NEEDY NEGATE
NEGATED NEGATES NEGATING NEGATIVE NEGLECT NEGLECTS NEIGH NEIGHBOR NEIGHED NEIGHING NEIGHS NEITHER
NEON NEPHEW NEPHEWS NERD NERDS NERVE NERVED NERVES NERVING NERVOUS NEST NESTED NESTING NESTLE
NESTLED NESTLES NESTLING NESTS NET NETHER NETS NETTED NETTING NETTLE NETTLED NETTLES NETWORK
NETWORKS NEURON NEURONS NEUTRAL NEUTRALS NEVER NEW NEWBORN NEWBORNS NEWER NEWEST NEWLY NEWS NEWT
NEWTS NEXT NIB NIBBLE NIBBLED NIBBLES NIBBLING NIBS NICE NICELY NICER NICEST NICHE NICHES NICK
NICKED NICKEL NICKELS NICKING NICKS NIECE NIECES NIFTY NIGH NIGHT NIGHTJAR NIGHTLY NIGHTS NIL NIMBLE
NINE NINES NINETEEN NINETIES NINETY NINJA NINJAS NINTH NINTHS NIP NIPPED NIPPING NIPS NIT NITS NO
NOBLE NOBLER NOBLES NOBLEST NOBODIES NOBODY NOD NODDED NODDING NODE NODES NODS NOEL NOELS NOISE
NOISED NOISES NOISIER NOISING NOISY NOMAD NOMADIC NOMADS NONE NONSENSE NONSTOP NOODLE NOODLED
NOODLES NOOK NOOKS NOON NOOSE NOOSES NOPE NOR NORM NORMAL NORMS NORTH NORTHERN NOSE NOSED NOSES
NOSING NOSTRIL NOSTRILS NOSY NOT NOTABLE NOTABLES NOTCH NOTCHED NOTCHES NOTCHING NOTE NOTEBOOK NOTED
NOTES NOTHING NOTHINGS NOTICE NOTICED NOTICES NOTICING NOTIFIED NOTIFIES NOTIFY NOTING NOTION
NOTIONS NOUGAT NOUGATS NOUN NOUNS NOURISH NOVA NOVAS NOVEL NOVELS NOVELTY NOVEMBER NOVICE NOVICES
NOW NOWHERE NOWISE NOZZLE NOZZLES NUANCE NUANCED NUANCES NUB NUBS NUCLEAR NUCLEUS NUDE NUDES NUDGE
NUDGED NUDGES NUDGING NUGGET NUGGETS NULL NULLS NUMB NUMBED NUMBER NUMBERED NUMBERS NUMBING NUMBS
NUN NUNS NURSE NURSED NURSERY NURSES NURSING NURTURE NURTURED NURTURES NUT NUTHATCH NUTMEG NUTMEGS
NUTS NUTTED NUTTING NUTTY NUZZLE NUZZLED NUZZLES NUZZLING NYLON NYLONS NYMPH NYMPHS
OAF OAFS OAK OAKEN OAKS OAR OARED OARS OASIS OAT OATH OATHS OATMEAL OATS OBEY OBEYED OBEYING OBEYS
OBJECT OBJECTED OBJECTS OBLIGE OBLIGED OBLIGES OBLIGING OBLONG OBLONGS OBOE OBOES OBSCURE OBSCURED
OBSCURES OBSERVE OBSERVED OBSERVES OBSESS OBSESSED OBSESSES OBSTACLE OBTAIN OBTAINED OBTAINS OBTUSE
OBVIOUS OCCASION OCCUPIED OCCUPIES OCCUPY OCCUR OCCURRED OCCURS OCEAN OCEANIC OCEANS OCELOT OCELOTS
OCTAGON OCTAGONS OCTAVE OCTAVES OCTET OCTETS OCTOBER OCTOPUS ODD ODDER ODDEST ODDITIES ODDITY ODDLY
ODDS ODE ODES ODOR ODORED ODORS ODYSSEY ODYSSEYS OF OFF OFFED OFFEND OFFENDED OFFENDS OFFENSE
OFFENSES OFFER OFFERED OFFERING OFFERS OFFICE OFFICER OFFICERS OFFICES OFFICIAL OFFING OFFS OFFSET
OFFSETS OFT OFTEN OGLE OGLED OGLES OGLING OGRE OGRES OH OHM OHMS OIL OILED OILING OILS OILY OINK
OINKED OINKING OINKS OK OKAY OKAYING OKAYS OKRA OKRAS OLD OLDER OLDEST OLIVE OLIVES OMEGA OMEGAS
OMELET OMELETS OMEN OMENS OMINOUS OMIT OMITS OMITTING ON ONCE ONE ONES ONGOING ONION ONIONS ONLINE
ONLY ONSET ONSETS ONTO ONUS ONUSES ONWARD ONYX ONYXES OOPS OOZE OOZED OOZES OOZING OPAL OPALS OPAQUE
OPAQUED OPAQUES OPEN OPENED OPENER OPENERS OPENING OPENINGS OPENLY OPENS OPERA OPERAS OPERATE
OPERATED OPERATES OPINE OPINED OPINES OPINING OPINION OPINIONS OPPOSE OPPOSED OPPOSES OPPOSING
OPPOSITE OPT OPTED OPTIC OPTICAL OPTICS OPTING OPTION OPTIONS OPTS OPUS OPUSES OR ORACLE ORACLES
ORAL ORALS ORANGE ORANGES ORATOR ORATORS ORB ORBIT ORBITAL ORBITALS ORBITED ORBITING ORBITS ORBS ORC
ORCA ORCHARD ORCHARDS ORCHID ORCHIDS ORCS ORDAIN ORDAINED ORDAINS ORDEAL ORDEALS ORDER ORDERED
ORDERING ORDERLY ORDERS ORDINARY ORE ORES ORGAN ORGANIC ORGANICS ORGANIZE ORGANS ORIENT ORIENTED
ORIENTS ORIGAMI ORIGIN ORIGINAL ORIGINS ORIOLE ORIOLES ORNAMENT ORNATE ORPHAN ORPHANED ORPHANS
OSPREY OSPREYS OSTRICH OTHER OTHERS OTTER OTTERS OUCH OUGHT OUNCE OUNCES OUR OURS OUST OUSTED
OUSTING OUSTS OUT OUTBACK OUTBACKS OUTCAST OUTCASTS OUTCOME OUTCOMES OUTCRIES OUTCRY OUTDO OUTDOES
OUTDOING OUTDOOR OUTDOORS OUTED OUTER OUTFIT OUTFITS OUTING OUTINGS OUTLAST OUTLASTS OUTLAW OUTLAWED
OUTLAWS OUTLET OUTLETS OUTLINE OUTLINED OUTLINES OUTLOOK OUTLOOKS OUTPOST OUTPOSTS OUTPUT OUTPUTS
OUTRAGE OUTRAGED OUTRAGES OUTRUN OUTRUNS OUTS OUTSET OUTSETS OUTSIDE OUTSIDES OUTWARD OUTWARDS
OUTWIT OUTWITS OVA OVAL OVALS OVEN OVENS OVER OVERALL OVERALLS OVERCAST OVERCOME OVERDO OVERDOES
OVERDUE OVERHEAD OVERLAP OVERLAPS OVERLOOK OVERS OVERSEE OVERSEES OW OWE OWED OWES OWING OWL OWLET
OWLETS OWLS OWN OWNED OWNER OWNERS OWNING OWNS OX OXEN OXIDE OXIDES OXYGEN OYSTER OYSTERS OZONE
PA PACE PACED PACES PACIFIED PACIFIES PACIFY PACING PACK PACKAGE PACKAGED PACKAGES PACKED PACKER
PACKERS PACKET PACKETS PACKING PACKS PACT PACTS PAD PADDED PADDING PADDLE PADDLED PADDLES PADDLING
PADDOCK PADDOCKS PADLOCK PADLOCKS PADS PAGAN PAGANS PAGE PAGEANT PAGEANTS PAGED PAGER PAGERS PAGES
PAGING PAGODA PAGODAS PAID PAIL PAILS PAIN PAINED PAINFUL PAINING PAINS PAINT PAINTED PAINTER
PAINTERS PAINTING PAINTS PAIR PAIRED PAIRING PAIRS PAL PALACE PALACES PALATE PALATES PALE PALED
PALER PALES PALEST PALETTE PALETTES PALING PALL PALLED PALLET PALLETS PALLID PALLING PALLS PALM
PALMED PALMING PALMS PALS PALTRY PAMPER PAMPERED PAMPERS PAN PANCAKE PANCAKES PANDA PANDAS PANE
PANEL PANELED PANELING PANELS PANES PANG PANGS PANIC PANICKED PANICS PANNED PANNING PANS PANSIES
PANSY PANT PANTED PANTHER PANTHERS PANTING PANTRIES PANTRY PANTS PAPA PAPAS PAPAYA PAPAYAS PAPER
PAPERED PAPERING PAPERS PAR PARADE PARADED PARADES PARADING PARADISE PARADOX PARAKEET PARALLEL
PARASOL PARASOLS PARCEL PARCELED PARCELS PARDON PARDONED PARDONS PARE PARED PARENT PARENTED PARENTS
PARES PARING PARISH PARISHES PARK PARKA PARKAS PARKED PARKING PARKS PARLOR PARLORS PARODIED PARODIES
PARODY PAROLE PAROLED PAROLES PARRED PARRIED PARRIES PARRING PARROT PARROTED PARROTS PARRY PARRYING
PARS PARSE PARSED PARSES PARSING PARSLEY PARSNIP PARSNIPS PARSON PARSONS PART PARTED PARTIAL
PARTIALS PARTICLE PARTIED PARTIES PARTING PARTLY PARTNER PARTNERS PARTS PARTY PARTYING PASS PASSAGE
PASSAGES PASSED PASSES PASSING PASSION PASSIONS PASSIVE PASSIVES PASSPORT PASSWORD PAST PASTA PASTAS
PASTE PASTED PASTEL PASTELS PASTES PASTIES PASTIME PASTIMES PASTING PASTOR PASTORS PASTRIES PASTRY
PASTS PASTURE PASTURES PASTY PAT PATCH PATCHED PATCHES PATCHING PATE PATENT PATENTED PATENTS PATES
PATH PATHS PATHWAY PATHWAYS PATIENCE PATIENT PATIENTS PATIO PATIOS PATRIOT PATRIOTS PATROL PATROLS
PATRON PATRONS PATS PATTED PATTER PATTERED PATTERN PATTERNS PATTERS PATTING PAUPER PAUPERS PAUSE
PAUSED PAUSES PAUSING PAVE PAVED PAVEMENT PAVES PAVING PAW PAWED PAWING PAWL PAWLS PAWN PAWNED
PAWNING PAWNS PAWS PAY PAYED PAYER PAYERS PAYING PAYMENT PAYMENTS PAYS PEA PEACE PEACEFUL PEACES
PEACH PEACHES PEACOCK PEACOCKS PEAK PEAKED PEAKING PEAKS PEAL PEALED PEALING PEALS PEANUT PEANUTS
PEAR PEARL PEARLED PEARLS PEARS PEAS PEASANT PEASANTS PEAT PEBBLE PEBBLED PEBBLES PECAN PECANS PECK
PECKED PECKING PECKS PECTIN PEDAL PEDALED PEDALING PEDALS PEDDLE PEDDLED PEDDLES PEDDLING PEEK
PEEKED PEEKING PEEKS PEEL PEELED PEELER PEELERS PEELING PEELS PEEP PEEPED PEEPING PEEPS PEER PEERED
PEERING PEERS PEG PEGGED PEGGING PEGS PELICAN PELICANS PELLET PELLETS PELT PELTED PELTING PELTS
PELVIS PELVISES PEN PENAL PENALTY PENCE PENCIL PENCILED PENCILS PENDANT PENDANTS PENGUIN PENGUINS
PENNANT PENNANTS PENNED PENNIES PENNING PENNY PENS PENSION PENSIONS PENT PEON PEONIES PEONS PEONY
PEOPLE PEOPLED PEOPLES PEP PEPPED PEPPER PEPPERED PEPPERS PEPPING PEPS PER PERCENT PERCENTS PERCH
PERCHED PERCHES PERCHING PERFECT PERFECTS PERFORM PERFORMS PERFUME PERFUMED PERFUMES PERHAPS PERIL
PERILED PERILS PERIOD PERIODS PERISH PERISHED PERISHES PERK PERKED PERKING PERKS PERKY PERM PERMED
PERMING PERMIT PERMITS PERMS PERSIST PERSISTS PERSON PERSONAL PERSONS PERSUADE PERT PERUSE PERUSED
PERUSES PERUSING PESKY PESO PESOS PEST PESTER PESTERED PESTERS PESTLE PESTLED PESTLES PESTO PESTS
PET PETAL PETALED PETALS PETITE PETITES PETREL PETRELS PETROL PETS PETTED PETTING PETTY PEW PEWS
PEWTER PEWTERS PHANTOM PHANTOMS PHASE PHASED PHASES PHASING PHEASANT PHEW PHOBIA PHOBIAS PHOENIX
PHONE PHONED PHONES PHONING PHOTO PHOTOED PHOTOS PHRASE PHRASED PHRASES PHRASING PHYSICAL PHYSICS PI
PIANIST PIANISTS PIANO PIANOS PICK PICKED PICKER PICKERS PICKET PICKETED PICKETS PICKING PICKLE
PICKLED PICKLES PICKLING PICKS PICKUP PICKUPS PICKY PICNIC PICNICS PICTURE PICTURED PICTURES PIE
PIECE PIECED PIECES PIECING PIED PIER PIERCE PIERCED PIERCES PIERCING PIERS PIES PIETY PIG PIGEON
PIGEONS PIGGED PIGGING PIGLET PIGLETS PIGMENT PIGMENTS PIGS PIING PIKE PIKED PIKES PIKING PILE PILED
PILES PILGRIM PILGRIMS PILING PILL PILLAR PILLARS PILLED PILLING PILLOW PILLOWS PILLS PILOT PILOTED
PILOTING PILOTS PIMPLE PIMPLED PIMPLES PIN PINCER PINCERS PINCH PINCHED PINCHES PINCHING PINE PINED
PINES PING PINGED PINGING PINGS PINING PINK PINKED PINKING PINKS PINNED PINNING PINS PINT PINTS
PIONEER PIONEERS PIOUS PIP PIPE PIPED PIPER PIPERS PIPES PIPING PIPIT PIPITS PIPPED PIPPING PIPS
PIQUE PIQUED PIQUES PIQUING PIRACY PIRATE PIRATED PIRATES PIRATING PISTOL PISTOLS PISTON PISTONS PIT
PITA PITAS PITCH PITCHED PITCHER PITCHERS PITCHES PITCHING PITFALL PITFALLS PITH PITHY PITIED PITIES
PITS PITTED PITTING PITY PITYING PIVOT PIVOTED PIVOTING PIVOTS PIXEL PIXELS PIXIE PIXIES PIZZA
PIZZAS PLACE PLACED PLACES PLACID PLACING PLAGUE PLAGUED PLAGUES PLAGUING PLAID PLAIDS PLAIN PLAINER
PLAINLY PLAINS PLAIT PLAITED PLAITING PLAITS PLAN PLANE PLANED PLANES PLANET PLANETS PLANING PLANK
PLANKED PLANKS PLANNED PLANNER PLANNERS PLANNING PLANS PLANT PLANTED PLANTER PLANTERS PLANTING
PLANTS PLAQUE PLAQUES PLASMA PLASTER PLASTERS PLASTIC PLASTICS PLATE PLATEAU PLATEAUS PLATED PLATES
PLATFORM PLATING PLATTER PLATTERS PLAY PLAYED PLAYER PLAYERS PLAYFUL PLAYING PLAYS PLAZA PLAZAS PLEA
PLEAD PLEADED PLEADING PLEADS PLEAS PLEASANT PLEASE PLEASED PLEASES PLEASING PLEASURE PLEAT PLEATED
PLEATING PLEATS PLED PLEDGE PLEDGED PLEDGES PLEDGING PLENTY PLIANT PLIED PLIERS PLIES PLIGHT PLIGHTS
PLINTH PLINTHS PLOD PLODDED PLODDING PLODS PLOP PLOPPED PLOPPING PLOPS PLOT PLOTS PLOTTED PLOTTING
PLOUGH PLOVER PLOVERS PLOW PLOWED PLOWING PLOWS PLOY PLOYS PLUCK PLUCKED PLUCKING PLUCKS PLUCKY PLUG
PLUGGED PLUGGING PLUGS PLUM PLUMAGE PLUMB PLUMBED PLUMBER PLUMBERS PLUMBING PLUMBS PLUME PLUMED
PLUMES PLUMING PLUMMET PLUMMETS PLUMP PLUMPED PLUMPING PLUMPS PLUMS PLUNDER PLUNDERS PLUNGE PLUNGED
PLUNGES PLUNGING PLURAL PLURALS PLUS PLUSES PLUSH PLY PLYING PLYWOOD POACH POACHED POACHER POACHERS
POACHES POACHING POCKET POCKETED POCKETS POD PODDED PODDING PODIUM PODIUMS PODS POEM POEMS POET
POETIC POETICS POETRY POETS POINT POINTED POINTER POINTERS POINTING POINTS POISE POISED POISES
POISING POISON POISONED POISONS POKE POKED POKER POKERS POKES POKING POLAR POLE POLECAT POLECATS
POLED POLES POLICE POLICED POLICES POLICIES POLICING POLICY POLING POLISH POLISHED POLISHES POLITE
POLITICS POLKA POLKAED POLKAS POLL POLLED POLLEN POLLING POLLS POLLUTE POLLUTED POLLUTES POLO POMP
POMPOUS PONCHO PONCHOS POND PONDER PONDERED PONDERS PONDS PONIED PONIES PONY PONYING POODLE POODLES
POOL POOLED POOLING POOLS POOR POORER POOREST POORLY POP POPCORN POPE POPES POPLAR POPLARS POPPED
POPPIES POPPING POPPY POPS POPULAR PORCH PORCHES PORE PORED PORES PORING PORK POROUS PORRIDGE PORT
PORTAL PORTALS PORTED PORTER PORTERS PORTING PORTION PORTIONS PORTLY PORTRAIT PORTRAY PORTRAYS PORTS
POSE POSED POSER POSERS POSES POSH POSIES POSING POSITION POSITIVE POSSE POSSES POSSESS POSSIBLE
POST POSTAGE POSTAL POSTCARD POSTED POSTER POSTERS POSTING POSTMAN POSTS POSTURE POSTURED POSTURES
POSY POT POTATO POTATOES POTENT POTION POTIONS POTS POTTED POTTER POTTERED POTTERS POTTERY POTTING
POUCH POUCHED POUCHES POULTRY POUNCE POUNCED POUNCES POUNCING POUND POUNDED POUNDING POUNDS POUR
POURED POURING POURS POUT POUTED POUTING POUTS POVERTY POWDER POWDERED POWDERS POWER POWERED
POWERFUL POWERING POWERS POX POXES PRACTICE PRAIRIE PRAIRIES PRAISE PRAISED PRAISES PRAISING PRAM
PRAMS PRANCE PRANCED PRANCES PRANCING PRANK PRANKS PRATTLE PRATTLED PRATTLES PRAWN PRAWNED PRAWNS
PRAY PRAYED PRAYER PRAYERS PRAYING PRAYS PREACH PREACHED PREACHES PRECEDE PRECEDED PRECEDES PRECIOUS
PRECISE PRECISES PREDATOR PREDICT PREDICTS PREEN PREENED PREENING PREENS PREFACE PREFACED PREFACES
PREFER PREFERS PREFIX PREFIXED PREFIXES PREGNANT PRELUDE PRELUDES PREMIER PREMIERS PREMISE PREMISES
PREMIUM PREMIUMS PREP PREPARE PREPARED PREPARES PREPPED PREPPING PREPS PRESENCE PRESENT PRESENTS
PRESERVE PRESIDE PRESIDED PRESIDES PRESS PRESSED PRESSES PRESSING PRESSURE PRESUME PRESUMED PRESUMES
PRETEND PRETENDS PRETEXT PRETEXTS PRETTIES PRETTY PRETZEL PRETZELS PREVAIL PREVAILS PREVENT PREVENTS
PREVIEW PREVIEWS PREVIOUS PREY PREYED PREYING PREYS PRICE PRICED PRICES PRICING PRICK PRICKED
PRICKING PRICKLE PRICKLED PRICKLES PRICKLY PRICKS PRIDE PRIDED PRIDES PRIDING PRIED PRIES PRIEST
PRIESTS PRIM PRIMAL PRIMARY PRIMATE PRIMATES PRIME PRIMED PRIMER PRIMERS PRIMES PRIMING PRINCE
PRINCES PRINCESS PRINT PRINTED PRINTER PRINTERS PRINTING PRINTS PRIOR PRIORITY PRIORS PRISM PRISMS
PRISON PRISONER PRISONS PRIVACY PRIVATE PRIVATES PRIZE PRIZED PRIZES PRIZING PRO PROBABLY PROBE
PROBED PROBES PROBING PROBLEM PROBLEMS PROCEED PROCEEDS PROCESS PROCTOR PROCTORS PROD PRODDED
PRODDING PRODIGY PRODS PRODUCE PRODUCED PRODUCES PRODUCT PRODUCTS PROFILE PROFILED PROFILES PROFIT
PROFITED PROFITS PROGRAM PROGRAMS PROGRESS PROJECT PROJECTS PROLONG PROLONGS PROM PROMISE PROMISED
PROMISES PROMOTE PROMOTED PROMOTES PROMPT PROMPTED PROMPTS PROMS PRONE PRONG PRONGED PRONGS PRONOUN
PRONOUNS PROOF PROOFED PROOFING PROOFS PROP PROPEL PROPELS PROPER PROPERTY PROPHET PROPHETS PROPOSAL
PROPOSE PROPOSED PROPOSES PROPPED PROPPING PROPS PROS PROSE PROSPER PROSPERS PROTECT PROTECTS
PROTEIN PROTEINS PROTEST PROTESTS PROUD PROUDER PROUDLY PROVE PROVED PROVEN PROVERB PROVERBS PROVES
PROVIDE PROVIDED PROVIDES PROVING PROVOKE PROVOKED PROVOKES PROW PROWESS PROWL PROWLED PROWLING
PROWLS PROWS PROXIES PROXY PRUDE PRUDENT PRUDES PRUNE PRUNED PRUNES PRUNING PRY PRYING PSALM PSALMS
PUB PUBLIC PUBLISH PUBS PUCE PUCK PUCKER PUCKERED PUCKERS PUCKS PUDDING PUDDINGS PUDDLE PUDDLED
PUDDLES PUFF PUFFED PUFFIN PUFFING PUFFINS PUFFS PUG PUGS PULL PULLED PULLEY PULLEYS PULLING PULLS
PULP PULPED PULPING PULPIT PULPITS PULPS PULSE PULSED PULSES PULSING PUMA PUMAS PUMICE PUMICES
PUMMEL PUMMELED PUMMELS PUMP PUMPED PUMPING PUMPKIN PUMPKINS PUMPS PUN PUNCH PUNCHED PUNCHES
PUNCHING PUNDIT PUNDITS PUNGENT PUNISH PUNISHED PUNISHES PUNK PUNKS PUNNED PUNNING PUNS PUNT PUNTED
PUNTING PUNTS PUNY PUP PUPA PUPIL PUPILS PUPPED PUPPET PUPPETS PUPPIES PUPPING PUPPY PUPS PURCHASE
PURE PUREE PUREED PUREEING PUREES PURELY PURER PUREST PURGE PURGED PURGES PURGING PURIFIED PURIFIES
PURIFY PURITY PURL PURLED PURLING PURLS PURPLE PURPLES PURPOSE PURPOSES PURR PURRED PURRING PURRS
PURSE PURSED PURSES PURSING PURSUE PURSUED PURSUES PURSUING PURSUIT PURSUITS PUSH PUSHED PUSHER
PUSHERS PUSHES PUSHING PUSHY PUT PUTS PUTT PUTTED PUTTER PUTTERED PUTTERS PUTTIED PUTTIES PUTTING
PUTTS PUTTY PUZZLE PUZZLED PUZZLES PUZZLING PYLON PYLONS PYRAMID PYRAMIDS PYRE PYRES PYTHON PYTHONS
QUACK QUACKED QUACKING QUACKS QUAD QUADS QUAIL QUAILED QUAILS QUAINT QUAKE QUAKED QUAKES QUAKING
QUALIFY QUALITY QUALM QUALMS QUANTITY QUANTUM QUARREL QUARRELS QUARRIED QUARRIES QUARRY QUART
QUARTER QUARTERS QUARTET QUARTETS QUARTS QUARTZ QUAVER QUAVERED QUAVERS QUAY QUAYS QUEASY QUEEN
QUEENED QUEENS QUELL QUELLED QUELLING QUELLS QUENCH QUENCHED QUENCHES QUERIED QUERIES QUERY QUERYING
QUEST QUESTED QUESTING QUESTION QUESTS QUEUE QUEUED QUEUES QUEUING QUICHE QUICHES QUICK QUICKER
QUICKLY QUID QUIDS QUIET QUIETED QUIETER QUIETING QUIETLY QUIETS QUILL QUILLS QUILT QUILTED QUILTING
QUILTS QUINCE QUINCES QUIP QUIPPING QUIPS QUIRK QUIRKED QUIRKS QUIRKY QUIT QUITE QUITS QUITTING
QUIVER QUIVERED QUIVERS QUIZ QUIZZING QUOTA QUOTAS QUOTE QUOTED QUOTES QUOTING
RABBI RABBIS RABBIT RABBITS RABBLE RABBLES RABID RACCOON RACE RACED RACER RACERS RACES RACING RACK
RACKED RACKET RACKETS RACKING RACKS RACY RADAR RADARS RADIAL RADIALS RADIANT RADIATE RADIATED
RADIATES RADICAL RADICALS RADIO RADIOED RADIOING RADIOS RADISH RADISHES RADIUS RAFFLE RAFFLED
RAFFLES RAFFLING RAFT RAFTED RAFTER RAFTERS RAFTING RAFTS RAG RAGE RAGED RAGES RAGGED RAGGING RAGING
RAGS RAID RAIDED RAIDER RAIDERS RAIDING RAIDS RAIL RAILED RAILING RAILINGS RAILROAD RAILS RAILWAY
RAILWAYS RAIN RAINBOW RAINBOWS RAINDROP RAINED RAINFALL RAINING RAINS RAINY RAISE RAISED RAISES
RAISIN RAISING RAISINS RAKE RAKED RAKES RAKING RALLIED RALLIES RALLY RALLYING RAM RAMBLE RAMBLED
RAMBLES RAMBLING RAMMED RAMMING RAMP RAMPANT RAMPART RAMPARTS RAMPS RAMS RAN RANCH RANCHED RANCHER
RANCHERS RANCHES RANCHING RANCID RANDOM RANDOMS RANG RANGE RANGED RANGER RANGERS RANGES RANGING RANK
RANKED RANKING RANKS RANSOM RANSOMED RANSOMS RANT RANTED RANTING RANTS RAP RAPID RAPIDLY RAPIDS
RAPPED RAPPER RAPPERS RAPPING RAPS RAPT RAPTOR RAPTORS RAPTURE RAPTURES RARE RARED RARELY RARER
RARES RAREST RARING RARITIES RARITY RASCAL RASCALS RASH RASHES RASP RASPED RASPING RASPS RASPY RAT
RATE RATED RATES RATHER RATING RATINGS RATIO RATION RATIONED RATIONS RATIOS RATS RATTED RATTING
RATTLE RATTLED RATTLES RATTLING RAVAGE RAVAGED RAVAGES RAVAGING RAVE RAVED RAVEN RAVENED RAVENS
RAVES RAVINE RAVINES RAVING RAW RAY RAYON RAYS RAZE RAZED RAZES RAZING RAZOR RAZORS REACH REACHED
REACHES REACHING REACT REACTED REACTING REACTION REACTS READ READER READERS READIED READIES READILY
READING READINGS READS READY READYING REAL REALITY REALIZE REALIZED REALIZES REALLY REALM REALMS
REALS REAM REAMED REAMING REAMS REAP REAPED REAPER REAPERS REAPING REAPS REAR REARED REARING REARS
REASON REASONED REASONS REBATE REBATED REBATES REBEL REBELLED REBELS REBOOT REBOOTED REBOOTS REBORN
REBOUND REBOUNDS REBUILD REBUILDS REBUKE REBUKED REBUKES REBUKING RECALL RECALLED RECALLS RECAP
RECAPPED RECAPS RECEDE RECEDED RECEDES RECEDING RECEIPT RECEIPTS RECEIVE RECEIVED RECEIVES RECENT
RECENTLY RECESS RECESSED RECESSES RECIPE RECIPES RECITAL RECITALS RECITE RECITED RECITES RECITING
RECKON RECKONED RECKONS RECLAIM RECLAIMS RECLINE RECLINED RECLINES RECOIL RECOILED RECOILS RECORD
RECORDED RECORDS RECOUNT RECOUNTS RECOVER RECOVERS RECRUIT RECRUITS RECUR RECURRED RECURS RECYCLE
RECYCLED RECYCLES RED REDDER REDDEST REDEEM REDEEMED REDEEMS REDO REDOES REDOING REDS REDSTART
REDUCE REDUCED REDUCES REDUCING REDWING REDWOOD REDWOODS REED REEDS REEDY REEF REEFED REEFING REEFS
REEK REEKED REEKING REEKS REEL REELED REELING REELS REF REFER REFEREE REFEREED REFEREES REFERRED
REFERS REFFED REFFING REFILL REFILLED REFILLS REFINE REFINED REFINES REFINING REFLECT REFLECTS
REFLEX REFLEXES REFORM REFORMED REFORMS REFRAIN REFRAINS REFRESH REFS REFUGE REFUGEE REFUGEES
REFUGES REFUND REFUNDED REFUNDS REFUSAL REFUSALS REFUSE REFUSED REFUSES REFUSING REFUTE REFUTED
REFUTES REFUTING REGAIN REGAINED REGAINS REGAL REGALE REGALED REGALES REGALING REGARD REGARDED
REGARDS REGATTA REGATTAS REGENT REGENTS REGIME REGIMES REGION REGIONAL REGIONS REGRET REGRETS
REGULAR REGULARS REHEAT REHEATED REHEATS REIGN REIGNED REIGNING REIGNS REIN REINDEER REINED REINING
REINS REJECT REJECTED REJECTS REJOICE REJOICED REJOICES REJOIN REJOINED REJOINS RELAPSE RELAPSED
RELAPSES RELATE RELATED RELATES RELATING RELATION RELATIVE RELAX RELAXED RELAXES RELAXING RELAY
RELAYED RELAYING RELAYS RELEASE RELEASED RELEASES RELENT RELENTED RELENTS RELIABLE RELIANT RELIC
RELICS RELIED RELIEF RELIEFS RELIES RELIEVE RELIEVED RELIEVES RELISH RELISHED RELISHES RELIVE
RELIVED RELIVES RELIVING RELOAD RELOADED RELOADS RELY RELYING REMAIN REMAINED REMAINS REMAKE REMAKES
REMAKING REMARK REMARKED REMARKS REMEDIED REMEDIES REMEDY REMEMBER REMIND REMINDED REMINDER REMINDS
REMIT REMITS REMITTED REMNANT REMNANTS REMORSE REMOTE REMOTES REMOVAL REMOVALS REMOVE REMOVED
REMOVES REMOVING RENAME RENAMED RENAMES RENAMING REND RENDER RENDERED RENDERS RENDING RENDS RENEW
RENEWAL RENEWALS RENEWED RENEWING RENEWS RENOWN RENT RENTAL RENTALS RENTED RENTER RENTERS RENTING
RENTS REOPEN REOPENED REOPENS REP REPAID REPAIR REPAIRED REPAIRS REPAY REPAYING REPAYS REPEAL
REPEALED REPEALS REPEAT REPEATED REPEATS REPEL REPELLED REPELS REPENT REPENTED REPENTS REPLACE
REPLACED REPLACES REPLAY REPLAYED REPLAYS REPLICA REPLICAS REPLIED REPLIES REPLY REPLYING REPORT
REPORTED REPORTS REPOSE REPOSED REPOSES REPS REPTILE REPTILES REQUEST REQUESTS REQUIRE REQUIRED
REQUIRES REREAD REREADS RERUN RERUNS RESCUE RESCUED RESCUES RESCUING RESEARCH RESENT RESENTED
RESENTS RESERVE RESERVED RESERVES RESET RESETS RESIDE RESIDED RESIDENT RESIDES RESIDING RESIDUE
RESIDUES RESIGN RESIGNED RESIGNS RESIN RESINS RESIST RESISTED RESISTS RESOLVE RESOLVED RESOLVES
RESORT RESORTED RESORTS RESOUND RESOUNDS RESOURCE RESPECT RESPECTS RESPITE RESPITES RESPOND RESPONDS
RESPONSE REST RESTART RESTARTS RESTED RESTFUL RESTING RESTLESS RESTORE RESTORED RESTORES RESTS
RESULT RESULTED RESULTS RESUME RESUMED RESUMES RESUMING RETAIL RETAILED RETAILS RETAIN RETAINED
RETAINS RETAKE RETAKES RETAKING RETELL RETELLS RETINA RETINAS RETIRE RETIRED RETIRES RETIRING RETORT
RETORTED RETORTS RETRACE RETRACED RETRACES RETRACT RETRACTS RETREAT RETREATS RETRIED RETRIES RETRO
RETROS RETRY RETRYING RETURN RETURNED RETURNS REUNION REUNIONS REUNITE REUNITED REUNITES REUSE
REUSED REUSES REUSING REV REVEAL REVEALED REVEALS REVEL REVELED REVELING REVELS REVENGE REVENGED
REVENGES REVENUE REVENUES REVERE REVERED REVERES REVERIE REVERIES REVERING REVERSE REVERSED REVERSES
REVERT REVERTED REVERTS REVIEW REVIEWED REVIEWS REVISE REVISED REVISES REVISING REVIVAL REVIVALS
REVIVE REVIVED REVIVES REVIVING REVOKE REVOKED REVOKES REVOKING REVOLT REVOLTED REVOLTS REVOLVE
REVOLVED REVOLVES REVS REVVED REVVING REWARD REWARDED REWARDS REWIND REWINDS REWIRE REWIRED REWIRES
REWIRING REWORK REWORKED REWORKS REWRITE REWRITES RHEA RHEAS RHINO RHINOS RHUBARB RHUBARBS RHYME
RHYMED RHYMES RHYMING RHYTHM RHYTHMS RIB RIBBED RIBBING RIBBON RIBBONS RIBS RICE RICED RICES RICH
RICHER RICHES RICHEST RICHLY RICING RID RIDDING RIDDLE RIDDLED RIDDLES RIDDLING RIDE RIDER RIDERS
RIDES RIDGE RIDGED RIDGES RIDGING RIDING RIDS RIFE RIFF RIFFED RIFFING RIFFS RIFLE RIFLED RIFLES
RIFLING RIFT RIFTED RIFTING RIFTS RIG RIGGED RIGGING RIGHT RIGHTED RIGHTING RIGHTS RIGID RIGS RILE
RILED RILES RILING RILL RILLS RIM RIME RIMED RIMES RIMING RIMMED RIMMING RIMS RIND RINDS RING RINGED
RINGER RINGERS RINGING RINGLET RINGLETS RINGS RINK RINKS RINSE RINSED RINSES RINSING RIOT RIOTED
RIOTING RIOTS RIP RIPE RIPEN RIPENED RIPENING RIPENS RIPER RIPEST RIPPED RIPPING RIPPLE RIPPLED
RIPPLES RIPPLING RIPS RISE RISEN RISER RISERS RISES RISING RISK RISKED RISKING RISKS RISKY RITE
RITES RITUAL RITUALS RIVAL RIVALED RIVALING RIVALS RIVER RIVERS RIVET RIVETED RIVETING RIVETS ROACH
ROACHED ROACHES ROAD ROADS ROADWAY ROADWAYS ROAM ROAMED ROAMING ROAMS ROAN ROANS ROAR ROARED ROARING
ROARS ROAST ROASTED ROASTING ROASTS ROB ROBBED ROBBER ROBBERS ROBBING ROBE ROBED ROBES ROBIN ROBING
ROBINS ROBOT ROBOTS ROBS ROBUST ROCK ROCKED ROCKER ROCKERS ROCKET ROCKETED ROCKETS ROCKING ROCKS
ROCKY ROD RODE RODENT RODENTS RODEO RODEOS RODS ROE ROES ROGUE ROGUES ROIL ROILED ROILING ROILS ROLE
ROLES ROLL ROLLED ROLLER ROLLERS ROLLING ROLLS ROMANCE ROMANCED ROMANCES ROMANTIC ROMP ROMPED
ROMPING ROMPS ROOF ROOFED ROOFING ROOFS ROOFTOP ROOFTOPS ROOK ROOKED ROOKIE ROOKIES ROOKING ROOKS
ROOM ROOMED ROOMING ROOMS ROOMY ROOST ROOSTED ROOSTER ROOSTERS ROOSTING ROOSTS ROOT ROOTED ROOTING
ROOTS ROPE ROPED ROPES ROPING ROSE ROSEBUD ROSEBUDS ROSES ROSIER ROSIEST ROSTER ROSTERS ROSY ROT
ROTA ROTARIES ROTARY ROTAS ROTATE ROTATED ROTATES ROTATING ROTE ROTOR ROTORS ROTS ROTTED ROTTEN
ROTTING ROUGE ROUGED ROUGES ROUGH ROUGHED ROUGHER ROUGHING ROUGHLY ROUGHS ROUGING ROUND ROUNDED
ROUNDER ROUNDING ROUNDS ROUSE ROUSED ROUSES ROUSING ROUT ROUTE ROUTED ROUTER ROUTERS ROUTES ROUTINE
ROUTINES ROUTING ROUTS ROVE ROVED ROVER ROVERS ROVES ROVING ROW ROWAN ROWANS ROWBOAT ROWBOATS
ROWDIES ROWDY ROWED ROWER ROWERS ROWING ROWS ROYAL ROYALS ROYALTY RUB RUBBED RUBBER RUBBERS RUBBING
RUBBISH RUBBLE RUBIES RUBS RUBY RUCK RUCKED RUCKING RUCKS RUDDER RUDDERS RUDDY RUDE RUDELY RUDER
RUDEST RUE RUED RUEFUL RUES RUFF RUFFED RUFFING RUFFLE RUFFLED RUFFLES RUFFLING RUFFS RUG RUGBY
RUGGED RUGS RUIN RUINED RUING RUINING RUINS RULE RULED RULER RULERS RULES RULING RUM RUMBLE RUMBLED
RUMBLES RUMBLING RUMMAGE RUMMAGED RUMMAGES RUMOR RUMORED RUMORS RUMP RUMPLE RUMPLED RUMPLES RUMPLING
RUMPS RUMS RUN RUNAWAY RUNAWAYS RUNE RUNES RUNG RUNGS RUNNER RUNNERS RUNNING RUNNY RUNS RUNT RUNTS
RUNWAY RUNWAYS RUPTURE RUPTURED RUPTURES RURAL RUSE RUSES RUSH RUSHED RUSHES RUSHING RUSSET RUSSETS
RUST RUSTED RUSTIC RUSTICS RUSTING RUSTLE RUSTLED RUSTLES RUSTLING RUSTS RUSTY RUT RUTS RUTTED
RUTTING RYE
SABER SABERS SABLE SABLES SAC SACHET SACHETS SACK SACKED SACKING SACKS SACRED SACS SAD SADDEN
SADDENED SADDENS SADDER SADDEST SADDLE SADDLED SADDLES SADDLING SADLY SADNESS SAFARI SAFARIS SAFE
SAFELY SAFER SAFES SAFEST SAFETIES SAFETY SAFFRON SAFFRONS SAG SAGA SAGAS SAGE SAGES SAGGED SAGGING
SAGS SAID SAIL SAILBOAT SAILED SAILING SAILINGS SAILOR SAILORS SAILS SAINT SAINTED SAINTS SAKE SALAD
SALADS SALAMI SALAMIS SALARIES SALARY SALE SALES SALINE SALINES SALIVA SALMON SALMONS SALON SALONS
SALOON SALOONS SALSA SALSAS SALT SALTED SALTING SALTS SALTY SALUTE SALUTED SALUTES SALUTING SALVAGE
SALVAGED SALVAGES SALVE SALVED SALVES SALVING SAME SAMES SAMPLE SAMPLED SAMPLER SAMPLERS SAMPLES
SAMPLING SAND SANDAL SANDALS SANDBAR SANDBARS SANDED SANDER SANDERS SANDING SANDS SANDWICH SANDY
SANE SANG SANGS SANITY SANK SAP SAPLING SAPLINGS SAPPED SAPPHIRE SAPPING SAPS SARCASM SARCASMS
SARDINE SARDINES SARI SARIS SASH SASHES SASS SASSED SASSES SASSING SAT SATCHEL SATCHELS SATE SATED
SATES SATIN SATING SATIRE SATIRES SATISFY SATURDAY SAUCE SAUCED SAUCER SAUCERS SAUCES SAUCING SAUCY
SAUNA SAUNAED SAUNAS SAUNTER SAUNTERS SAUSAGE SAUSAGES SAVAGE SAVAGED SAVAGES SAVAGING SAVANNA
SAVANNAS SAVE SAVED SAVER SAVERS SAVES SAVING SAVOR SAVORED SAVORIES SAVORING SAVORS SAVORY SAVVIED
SAVVIES SAVVY SAW SAWED SAWING SAWN SAWS SAX SAXES SAY SAYING SAYS SCAB SCABBED SCABS SCALD SCALDED
SCALDING SCALDS SCALE SCALED SCALES SCALING SCALLOP SCALLOPS SCALP SCALPED SCALPS SCALY SCAM SCAMMED
SCAMMING SCAMP SCAMPER SCAMPERS SCAMPS SCAMS SCAN SCANDAL SCANDALS SCANNED SCANNER SCANNERS SCANNING
SCANS SCANT SCANTED SCANTS SCAR SCARCE SCARE SCARED SCARES SCARF SCARFED SCARFING SCARFS SCARING
SCARLET SCARRED SCARRING SCARS SCARY SCATTER SCATTERS SCENE SCENERY SCENES SCENIC SCENT SCENTED
SCENTING SCENTS SCHEDULE SCHEME SCHEMED SCHEMES SCHEMING SCHOLAR SCHOLARS SCHOOL SCHOOLED SCHOOLS
SCIENCE SCIENCES SCISSORS SCOFF SCOFFED SCOFFING SCOFFS SCOLD SCOLDED SCOLDING SCOLDS SCONE SCONES
SCOOP SCOOPED SCOOPING SCOOPS SCOOT SCOOTED SCOOTER SCOOTERS SCOOTING SCOOTS SCOPE SCOPED SCOPES
SCOPING SCORCH SCORCHED SCORCHES SCORE SCORED SCORER SCORERS SCORES SCORING SCORN SCORNED SCORNING
SCORNS SCOUR SCOURED SCOURGE SCOURGES SCOURING SCOURS SCOUT SCOUTED SCOUTING SCOUTS SCOWL SCOWLED
SCOWLING SCOWLS SCRAM SCRAMBLE SCRAMMED SCRAMS SCRAP SCRAPE SCRAPED SCRAPER SCRAPERS SCRAPES
SCRAPING SCRAPPED SCRAPS SCRATCH SCRAWL SCRAWLED SCRAWLS SCREAM SCREAMED SCREAMS SCREE SCREECH
SCREED SCREEN SCREENED SCREENS SCREES SCREW SCREWED SCREWS SCRIBBLE SCRIBE SCRIBES SCRIPT SCRIPTED
SCRIPTS SCROLL SCROLLED SCROLLS SCRUB SCRUBBED SCRUBS SCRUFF SCRUFFS SCUBA SCUBAED SCUBAS SCUD
SCUDDED SCUDDING SCUDS SCUFF SCUFFED SCUFFING SCUFFLE SCUFFLED SCUFFLES SCUFFS SCULPT SCULPTED
SCULPTS SCUM SCUMMED SCUMS SCURRIED SCURRIES SCURRY SCUTTLE SCUTTLED SCUTTLES SCYTHE SCYTHED SCYTHES
SEA SEABED SEABEDS SEABIRD SEABIRDS SEAFOOD SEAGULL SEAGULLS SEAL SEALED SEALER SEALERS SEALING
SEALS SEAM SEAMAN SEAMED SEAMING SEAMS SEAPORT SEAPORTS SEAR SEARCH SEARCHED SEARCHES SEARED SEARING
SEARS SEAS SEASHELL SEASHORE SEASIDE SEASIDES SEASON SEASONAL SEASONED SEASONS SEAT SEATED SEATING
SEATS SEAWEED SEAWEEDS SEC SECOND SECONDED SECONDS SECRECY SECRET SECRETED SECRETS SECS SECT SECTION
SECTIONS SECTOR SECTORS SECTS SECURE SECURED SECURES SECURING SEDAN SEDANS SEDATE SEDATED SEDATES
SEDATING SEDGE SEE SEED SEEDED SEEDING SEEDS SEEDY SEEING SEEK SEEKER SEEKERS SEEKING SEEKS SEEM
SEEMED SEEMING SEEMS SEEN SEEP SEEPED SEEPING SEEPS SEER SEERS SEES SEESAW SEESAWED SEESAWS SEETHE
SEETHED SEETHES SEETHING SEGMENT SEGMENTS SEIZE SEIZED SEIZES SEIZING SELDOM SELECT SELECTED SELECTS
SELF SELFIE SELFISH SELL SELLER SELLERS SELLING SELLS SEMI SEMINAR SEMINARS SEMIS SENATE SENATES
SENATOR SENATORS SEND SENDER SENDERS SENDING SENDS SENIOR SENIORS SENSE SENSED SENSES SENSIBLE
SENSING SENSOR SENSORS SENSORY SENT SENTENCE SENTRIES SENTRY SEPARATE SEPIA SEQUEL SEQUELS SEQUIN
SEQUINS SERENE SERF SERFS SERIAL SERIALS SERIES SERIOUS SERMON SERMONS SERPENT SERPENTS SERUM SERUMS
SERVANT SERVANTS SERVE SERVED SERVER SERVERS SERVES SERVICE SERVICED SERVICES SERVING SESAME SESAMES
SESSION SESSIONS SET SETBACK SETBACKS SETS SETTER SETTERS SETTING SETTINGS SETTLE SETTLED SETTLER
SETTLERS SETTLES SETTLING SETUP SETUPS SEVEN SEVENS SEVENTH SEVENTHS SEVENTY SEVER SEVERAL SEVERE
SEVERED SEVERING SEVERS SEW SEWAGE SEWED SEWER SEWERS SEWING SEWN SEWS SHABBY SHACK SHACKED SHACKLE
SHACKLED SHACKLES SHACKS SHADE SHADED SHADES SHADING SHADOW SHADOWED SHADOWS SHADOWY SHADY SHAFT
SHAFTED SHAFTS SHAGGY SHAKE SHAKEN SHAKER SHAKERS SHAKES SHAKING SHAKY SHALE SHALL SHALLOW SHALLOWS
SHAM SHAME SHAMED SHAMES SHAMING SHAMMED SHAMMING SHAMS SHANK SHANKS SHANTIES SHANTY SHAPE SHAPED
SHAPES SHAPING SHARD SHARDS SHARE SHARED SHARES SHARING SHARK SHARKED SHARKS SHARP SHARPED SHARPEN
SHARPENS SHARPER SHARPLY SHARPS SHATTER SHATTERS SHAVE SHAVED SHAVER SHAVERS SHAVES SHAVING SHAWL
SHAWLS SHE SHEAF SHEAR SHEARED SHEARING SHEARS SHEATH SHEATHED SHEATHS SHED SHEDDING SHEDS SHEEN
SHEEP SHEER SHEERED SHEERS SHEET SHEETS SHELF SHELL SHELLED SHELLING SHELLS SHELTER SHELTERS SHELVE
SHELVED SHELVES SHELVING SHEPHERD SHERBET SHERBETS SHERIFF SHERIFFS SHERRIES SHERRY SHIED SHIELD
SHIELDED SHIELDS SHIER SHIES SHIEST SHIFT SHIFTED SHIFTING SHIFTS SHIFTY SHIMMER SHIMMERS SHIN SHINE
SHINED SHINES SHINGLE SHINGLED SHINGLES SHINING SHINNED SHINS SHINY SHIP SHIPPED SHIPPING SHIPS
SHIRE SHIRES SHIRK SHIRKED SHIRKING SHIRKS SHIRT SHIRTED SHIRTS SHIVER SHIVERED SHIVERS SHOAL
SHOALED SHOALS SHOCK SHOCKED SHOCKING SHOCKS SHOD SHODDY SHOE SHOES SHONE SHOO SHOOED SHOOING SHOOK
SHOOS SHOOT SHOOTING SHOOTS SHOP SHOPPED SHOPPER SHOPPERS SHOPPING SHOPS SHORE SHORED SHORES SHORING
SHORN SHORT SHORTCUT SHORTED SHORTEN SHORTENS SHORTER SHORTING SHORTLY SHORTS SHOT SHOTS SHOULD
SHOULDER SHOUT SHOUTED SHOUTING SHOUTS SHOVE SHOVED SHOVEL SHOVELED SHOVELS SHOVES SHOVING SHOW
SHOWED SHOWER SHOWERED SHOWERS SHOWING SHOWN SHOWS SHOWY SHRANK SHRED SHREDDED SHREDS SHREW SHREWD
SHREWS SHRIEK SHRIEKED SHRIEKS SHRIKE SHRIKES SHRILL SHRILLED SHRILLS SHRIMP SHRIMPS SHRINE SHRINES
SHRINK SHRINKS SHRIVEL SHRIVELS SHROUD SHROUDED SHROUDS SHRUB SHRUBS SHRUG SHRUGGED SHRUGS SHRUNK
SHUDDER SHUDDERS SHUFFLE SHUFFLED SHUFFLES SHUN SHUNNED SHUNNING SHUNS SHUNT SHUNTED SHUNTING SHUNTS
SHUT SHUTS SHUTTER SHUTTERS SHUTTING SHUTTLE SHUTTLED SHUTTLES SHY SHYER SHYEST SHYING SHYLY SHYNESS
SIBLING SIBLINGS SICK SICKED SICKER SICKEST SICKING SICKLE SICKLES SICKLY SICKS SIDE SIDED SIDES
SIDEWALK SIDEWAYS SIDING SIDINGS SIEGE SIEGES SIERRA SIERRAS SIESTA SIESTAS SIEVE SIEVED SIEVES
SIEVING SIFT SIFTED SIFTER SIFTERS SIFTING SIFTS SIGH SIGHED SIGHING SIGHS SIGHT SIGHTED SIGHTING
SIGHTS SIGN SIGNAL SIGNALED SIGNALS SIGNED SIGNET SIGNETS SIGNING SIGNS SILENCE SILENCED SILENCES
SILENT SILENTS SILICON SILICONS SILK SILKEN SILKS SILKY SILL SILLIER SILLIES SILLS SILLY SILO SILOS
SILT SILTED SILTING SILTS SILVER SILVERS SILVERY SIMILAR SIMILE SIMILES SIMMER SIMMERED SIMMERS
SIMPLE SIMPLY SIN SINCE SINCERE SINE SINES SINEW SINEWS SINFUL SING SINGE SINGED SINGEING SINGER
SINGERS SINGES SINGING SINGLE SINGLED SINGLES SINGLING SINGS SINK SINKER SINKERS SINKING SINKS
SINNED SINNER SINNERS SINNING SINS SINUS SINUSES SIP SIPHON SIPHONED SIPHONS SIPPED SIPPING SIPS SIR
SIRE SIRED SIREN SIRENS SIRES SIRING SIRS SISKIN SISTER SISTERS SIT SITE SITED SITES SITING SITS
SITTER SITTERS SITTING SIX SIXES SIXTEEN SIXTEENS SIXTH SIXTHS SIXTIES SIXTY SIZE SIZED SIZES SIZING
SIZZLE SIZZLED SIZZLES SIZZLING SKATE SKATED SKATER SKATERS SKATES SKATING SKEIN SKEINS SKELETON
SKEPTIC SKEPTICS SKETCH SKETCHED SKETCHES SKETCHY SKEW SKEWED SKEWER SKEWERED SKEWERS SKEWING SKEWS
SKI SKID SKIDDED SKIDDING SKIDS SKIED SKIER SKIERS SKIES SKIFF SKIFFS SKIING SKILL SKILLED SKILLET
SKILLETS SKILLS SKIM SKIMMED SKIMMING SKIMP SKIMPED SKIMPING SKIMPS SKIMS SKIN SKINNED SKINNING
SKINNY SKINS SKIP SKIPPED SKIPPER SKIPPERS SKIPPING SKIPS SKIRT SKIRTED SKIRTING SKIRTS SKIS SKIT
SKITS SKUA SKUAS SKULK SKULKED SKULKING SKULKS SKULL SKULLS SKUNK SKUNKED SKUNKS SKY SKYING SKYLARK
SKYLARKS SKYLIGHT SKYLINE SKYLINES SKYWARD SKYWARDS SLAB SLABBED SLABS SLACK SLACKED SLACKEN
SLACKENS SLACKING SLACKS SLAIN SLALOM SLALOMS SLAM SLAMMED SLAMMING SLAMS SLANDER SLANDERS SLANG
SLANT SLANTED SLANTING SLANTS SLAP SLAPPED SLAPPING SLAPS SLASH SLASHED SLASHES SLASHING SLAT SLATE
SLATED SLATES SLATING SLATS SLATTED SLAW SLAY SLAYED SLAYER SLAYERS SLAYING SLAYS SLED SLEDDED
SLEDDING SLEDS SLEEK SLEEKED SLEEKS SLEEP SLEEPER SLEEPERS SLEEPING SLEEPS SLEEPY SLEET SLEETED
SLEETING SLEETS SLEEVE SLEEVED SLEEVES SLEIGH SLEIGHS SLENDER SLEPT SLEUTH SLEUTHS SLEW SLEWED
SLEWING SLEWS SLICE SLICED SLICER SLICERS SLICES SLICING SLICK SLICKED SLICKING SLICKS SLID SLIDE
SLIDER SLIDERS SLIDES SLIDING SLIGHT SLIGHTED SLIGHTS SLIM SLIME SLIMMED SLIMMER SLIMMING SLIMS
SLIMY SLING SLINGING SLINGS SLINK SLINKING SLINKS SLIP SLIPPED SLIPPER SLIPPERS SLIPPERY SLIPPING
SLIPS SLIT SLITHER SLITHERS SLITS SLITTING SLIVER SLIVERS SLOB SLOBBED SLOBS SLOE SLOES SLOG SLOGAN
SLOGANS SLOGGED SLOGGING SLOGS SLOOP SLOOPS SLOP SLOPE SLOPED SLOPES SLOPING SLOPPED SLOPPING SLOPPY
SLOPS SLOSH SLOSHED SLOSHES SLOSHING SLOT SLOTH SLOTHS SLOTS SLOTTED SLOTTING SLOUCH SLOUCHED
SLOUCHES SLOW SLOWED SLOWER SLOWEST SLOWING SLOWLY SLOWS SLUDGE SLUG SLUGGED SLUGGING SLUGS SLUICE
SLUICED SLUICES SLUICING SLUM SLUMBER SLUMBERS SLUMMED SLUMMING SLUMP SLUMPED SLUMPING SLUMPS SLUMS
SLUNG SLUR SLURP SLURPED SLURPING SLURPS SLURRED SLURRING SLURS SLUSH SLY SLYLY SMACK SMACKED
SMACKING SMACKS SMALL SMALLER SMALLS SMART SMARTED SMARTEN SMARTENS SMARTER SMARTING SMARTS SMASH
SMASHED SMASHES SMASHING SMEAR SMEARED SMEARING SMEARS SMELL SMELLED SMELLING SMELLS SMELLY SMELT
SMELTED SMELTING SMELTS SMILE SMILED SMILES SMILEY SMILEYS SMILING SMIRK SMIRKED SMIRKING SMIRKS
SMITE SMITES SMITH SMITHS SMITING SMOCK SMOCKED SMOCKS SMOG SMOGS SMOKE SMOKED SMOKER SMOKERS SMOKES
SMOKING SMOKY SMOLDER SMOLDERS SMOOTH SMOOTHED SMOOTHS SMOTHER SMOTHERS SMUDGE SMUDGED SMUDGES
SMUDGING SMUG SMUGGLE SMUGGLED SMUGGLES SNACK SNACKED SNACKING SNACKS SNAG SNAGGED SNAGGING SNAGS
SNAIL SNAILED SNAILS SNAKE SNAKED SNAKES SNAKING SNAP SNAPPED SNAPPER SNAPPERS SNAPPING SNAPPY SNAPS
SNARE SNARED SNARES SNARING SNARL SNARLED SNARLING SNARLS SNATCH SNATCHED SNATCHES SNEAK SNEAKED
SNEAKER SNEAKERS SNEAKING SNEAKS SNEAKY SNEER SNEERED SNEERING SNEERS SNEEZE SNEEZED SNEEZES
SNEEZING SNIDE SNIFF SNIFFED SNIFFING SNIFFLE SNIFFLED SNIFFLES SNIFFS SNIP SNIPE SNIPED SNIPER
SNIPERS SNIPES SNIPING SNIPPED SNIPPET SNIPPETS SNIPPING SNIPS SNITCH SNITCHED SNITCHES SNOB SNOBS
SNOOP SNOOPED SNOOPING SNOOPS SNOOZE SNOOZED SNOOZES SNOOZING SNORE SNORED SNORES SNORING SNORKEL
SNORKELS SNORT SNORTED SNORTING SNORTS SNOUT SNOUTS SNOW SNOWBALL SNOWED SNOWFALL SNOWING SNOWMAN
SNOWS SNOWY SNUB SNUBBED SNUBBING SNUBS SNUFF SNUFFED SNUFFING SNUFFS SNUG SNUGGED SNUGGLE SNUGGLED
SNUGGLES SNUGLY SNUGS SO SOAK SOAKED SOAKING SOAKS SOAP SOAPED SOAPING SOAPS SOAPY SOAR SOARED
SOARING SOARS SOB SOBBED SOBBING SOBER SOBERED SOBERING SOBERS SOBS SOCCER SOCIAL SOCIALS SOCIETY
SOCK SOCKED SOCKET SOCKETS SOCKING SOCKS SOD SODA SODAS SODDEN SODIUM SOFA SOFAS SOFT SOFTEN
SOFTENED SOFTENS SOFTER SOFTEST SOFTLY SOFTNESS SOGGY SOIL SOILED SOILING SOILS SOLACE SOLACED
SOLACES SOLAR SOLD SOLDER SOLDERED SOLDERS SOLDIER SOLDIERS SOLE SOLED SOLELY SOLEMN SOLES SOLID
SOLIDS SOLING SOLITARY SOLO SOLOED SOLOING SOLOIST SOLOISTS SOLOS SOLUTION SOLVE SOLVED SOLVER
SOLVERS SOLVES SOLVING SOMBER SOME SOMEBODY SOMEDAY SOMEHOW SOMEONE SOMEONES SOMEWHAT SON SONAR
SONARS SONATA SONATAS SONG SONGBIRD SONGS SONIC SONNET SONNETS SONS SOON SOONER SOONEST SOOT SOOTHE
SOOTHED SOOTHES SOOTHING SOOTY SOP SOPPED SOPPING SOPRANO SOPRANOS SOPS SORBET SORBETS SORCERY
SORDID SORE SORELY SORER SORES SOREST SORREL SORRELS SORROW SORROWS SORRY SORT SORTED SORTING SORTS
SOUGHT SOUL SOULFUL SOULS SOUND SOUNDED SOUNDING SOUNDS SOUP SOUPED SOUPING SOUPS SOUR SOURCE
SOURCED SOURCES SOURCING SOURED SOURER SOUREST SOURING SOURS SOUTH SOUTHERN SOUVENIR SOW SOWED
SOWING SOWN SOWS SOY SPA SPACE SPACED SPACES SPACING SPADE SPADED SPADES SPADING SPAM SPAMMED
SPAMMING SPAMS SPAN SPANGLE SPANGLES SPANIEL SPANIELS SPANNED SPANNER SPANNERS SPANNING SPANS SPAR
SPARE SPARED SPARES SPARING SPARK SPARKED SPARKING SPARKLE SPARKLED SPARKLES SPARKS SPARRED SPARRING
SPARROW SPARROWS SPARS SPARSE SPAS SPASM SPASMS SPAT SPATE SPATES SPATS SPATTED SPATTER SPATTERS
SPATULA SPATULAS SPAWN SPAWNED SPAWNING SPAWNS SPEAK SPEAKER SPEAKERS SPEAKING SPEAKS SPEAR SPEARED
SPEARING SPEARS SPEC SPECIAL SPECIALS SPECIES SPECIFIC SPECIFY SPECK SPECKED SPECKLE SPECKLED
SPECKLES SPECKS SPECS SPECTRUM SPED SPEECH SPEECHES SPEED SPEEDING SPEEDS SPEEDY SPELL SPELLED
SPELLING SPELLS SPELT SPEND SPENDING SPENDS SPENT SPEW SPEWED SPEWING SPEWS SPHERE SPHERES SPHINX
SPHINXES SPICE SPICED SPICES SPICING SPICY SPIDER SPIDERS SPIED SPIES SPIKE SPIKED SPIKES SPIKING
SPIKY SPILL SPILLED SPILLING SPILLS SPILT SPIN SPINACH SPINAL SPINALS SPINDLE SPINDLES SPINE SPINES
SPINNER SPINNERS SPINNING SPINS SPINY SPIRAL SPIRALED SPIRALS SPIRE SPIRES SPIRIT SPIRITS SPIT SPITE
SPITED SPITES SPITING SPITS SPITTED SPITTING SPLASH SPLASHED SPLASHES SPLAT SPLATS SPLAY SPLAYED
SPLAYING SPLAYS SPLEEN SPLEENS SPLENDID SPLICE SPLICED SPLICES SPLICING SPLINT SPLINTED SPLINTER
SPLINTS SPLIT SPLITS SPLOTCH SPOIL SPOILED SPOILING SPOILS SPOKE SPOKEN SPOKES SPONGE SPONGED
SPONGES SPONGING SPONGY SPONSOR SPONSORS SPOOF SPOOFED SPOOFING SPOOFS SPOOK SPOOKED SPOOKING SPOOKS
SPOOKY SPOOL SPOOLED SPOOLING SPOOLS SPOON SPOONED SPOONING SPOONS SPORE SPORED SPORES SPORING SPORT
SPORTED SPORTING SPORTS SPORTY SPOT SPOTS SPOTTED SPOTTING SPOTTY SPOUSE SPOUSES SPOUT SPOUTED
SPOUTING SPOUTS SPRAIN SPRAINED SPRAINS SPRANG SPRAWL SPRAWLED SPRAWLS SPRAY SPRAYED SPRAYING SPRAYS
SPREAD SPREADS SPREE SPREED SPREES SPRIG SPRIGS SPRING SPRINGS SPRINKLE SPRINT SPRINTED SPRINTS
SPRITE SPRITES SPROUT SPROUTED SPROUTS SPRUCE SPRUCED SPRUCES SPRUCING SPRUNG SPRY SPUD SPUDS SPUN
SPUR SPURN SPURNED SPURNING SPURNS SPURRED SPURRING SPURS SPURT SPURTED SPURTING SPURTS SPUTTER
SPUTTERS SPY SPYING SQUAD SQUADS SQUALL SQUALLS SQUARE SQUARED SQUARES SQUARING SQUASH SQUASHED
SQUASHES SQUAT SQUATS SQUATTED SQUAWK SQUAWKED SQUAWKS SQUEAK SQUEAKED SQUEAKS SQUEAKY SQUEAL
SQUEALED SQUEALS SQUEEZE SQUEEZED SQUEEZES SQUID SQUIDS SQUINT SQUINTED SQUINTS SQUIRE SQUIRED
SQUIRES SQUIRM SQUIRMED SQUIRMS SQUIRREL SQUIRT SQUIRTED SQUIRTS STAB STABBED STABBING STABLE
STABLED STABLES STABS STACK STACKED STACKING STACKS STADIUM STADIUMS STAFF STAFFED STAFFING STAFFS
STAG STAGE STAGED STAGES STAGGER STAGGERS STAGING STAGS STAID STAIN STAINED STAINING STAINS STAIR
STAIRS STAIRWAY STAKE STAKED STAKES STAKING STALE STALED STALES STALING STALK STALKED STALKING
STALKS STALL STALLED STALLING STALLS STAMINA STAMMER STAMMERS STAMP STAMPED STAMPING STAMPS STANCE
STANCES STAND STANDARD STANDBY STANDING STANDS STANK STANZA STANZAS STAPLE STAPLED STAPLER STAPLERS
STAPLES STAPLING STAR STARCH STARCHED STARCHES STARDOM STARE STARED STARES STARFISH STARING STARK
STARLET STARLETS STARLING STARLIT STARRED STARRING STARRY STARS START STARTED STARTER STARTERS
STARTING STARTLE STARTLED STARTLES STARTS STARVE STARVED STARVES STARVING STASH STASHED STASHES
STASHING STATE STATED STATELY STATES STATIC STATICS STATING STATION STATIONS STATUE STATUES STATURE
STATURES STATUS STATUSES STATUTE STATUTES STAVE STAVED STAVES STAVING STAY STAYED STAYING STAYS
STEAD STEADIED STEADIES STEADS STEADY STEAK STEAKS STEAL STEALING STEALS STEALTH STEAM STEAMED
STEAMER STEAMERS STEAMING STEAMS STEAMY STEED STEEDS STEEL STEELED STEELING STEELS STEEP STEEPED
STEEPER STEEPING STEEPLE STEEPLES STEEPS STEER STEERED STEERING STEERS STELLAR STEM STEMMED STEMMING
STEMS STENCH STENCHES STENCIL STENCILS STEP STEPPE STEPPED STEPPES STEPPING STEPS STEREO STEREOS
STERILE STERN STERNS STEW STEWARD STEWARDS STEWED STEWING STEWS STICK STICKER STICKERS STICKIES
STICKING STICKS STICKY STIES STIFF STIFFED STIFFEN STIFFENS STIFFER STIFFS STIFLE STIFLED STIFLES
STIFLING STIGMA STIGMAS STILE STILES STILL STILLED STILLER STILLING STILLS STILT STILTED STILTS
STING STINGER STINGERS STINGING STINGS STINGY STINK STINKING STINKS STINT STINTED STINTING STINTS
STIR STIRRED STIRRING STIRRUP STIRRUPS STIRS STITCH STITCHED STITCHES STOAT STOATS STOCK STOCKED
STOCKING STOCKS STOCKY STOIC STOICS STOKE STOKED STOKES STOKING STOLE STOLEN STOLES STOMACH STOMP
STOMPED STOMPING STOMPS STONE STONED STONES STONING STONY STOOD STOOL STOOLS STOOP STOOPED STOOPING
STOOPS STOP STOPPED STOPPER STOPPERS STOPPING STOPS STORAGE STORE STORED STORES STORIED STORIES
STORING STORK STORKS STORM STORMED STORMING STORMS STORMY STORY STOUT STOUTS STOVE STOVES STOW
STOWED STOWING STOWS STRAIGHT STRAIN STRAINED STRAINS STRAIT STRAITS STRAND STRANDED STRANDS STRANGE
STRANGER STRAP STRAPPED STRAPS STRATEGY STRATUS STRAW STRAWED STRAWS STRAY STRAYED STRAYING STRAYS
STREAK STREAKED STREAKS STREAM STREAMED STREAMS STREET STREETS STRENGTH STRESS STRESSED STRESSES
STRETCH STREW STREWED STREWING STREWN STREWS STRICT STRIDE STRIDES STRIDING STRIFE STRIKE STRIKER
STRIKERS STRIKES STRIKING STRING STRINGS STRINGY STRIP STRIPE STRIPED STRIPES STRIPING STRIPPED
STRIPS STRIVE STRIVES STRIVING STROBE STROBES STRODE STROKE STROKED STROKES STROKING STROLL STROLLED
STROLLS STRONG STROVE STRUCK STRUGGLE STRUM STRUMMED STRUMS STRUNG STRUT STRUTS STRUTTED STUB
STUBBED STUBBING STUBBLE STUBBORN STUBS STUCCO STUCCOES STUCK STUD STUDDED STUDDING STUDENT STUDENTS
STUDIED STUDIES STUDIO STUDIOS STUDS STUDY STUDYING STUFF STUFFED STUFFING STUFFS STUFFY STUMBLE
STUMBLED STUMBLES STUMP STUMPED STUMPING STUMPS STUN STUNG STUNNED STUNNING STUNS STUNT STUNTED
STUNTING STUNTS STUPOR STUPORS STURDY STUTTER STUTTERS STY STYE STYLE STYLED STYLES STYLING STYLISH
STYLUS STYLUSES SUAVE SUB SUBBED SUBBING SUBDUE SUBDUED SUBDUES SUBDUING SUBJECT SUBJECTS SUBLET
SUBLETS SUBLIME SUBLIMES SUBMIT SUBMITS SUBS SUBSET SUBSETS SUBSIDE SUBSIDED SUBSIDES SUBTLE SUBTLY
SUBURB SUBURBS SUBWAY SUBWAYS SUCCEED SUCCEEDS SUCCESS SUCH SUCK SUCKED SUCKING SUCKS SUDDEN
SUDDENLY SUDS SUE SUED SUEDE SUES SUET SUFFER SUFFERED SUFFERS SUFFICE SUFFICED SUFFICES SUFFIX
SUFFIXES SUGAR SUGARED SUGARING SUGARS SUGARY SUGGEST SUGGESTS SUING SUIT SUITABLE SUITCASE SUITE
SUITED SUITES SUITING SUITOR SUITORS SUITS SULK SULKED SULKIES SULKING SULKS SULKY SULLEN SULTAN
SULTANS SULTRY SUM SUMMARY SUMMED SUMMER SUMMERS SUMMING SUMMIT SUMMITS SUMMON SUMMONED SUMMONS SUMO
SUMP SUMPS SUMS SUN SUNBEAM SUNBEAMS SUNBURN SUNBURNS SUNDAE SUNDAES SUNDAY SUNDER SUNDERS SUNDIAL
SUNDIALS SUNDOWN SUNDOWNS SUNDRIES SUNDRY SUNG SUNK SUNKEN SUNLESS SUNLIGHT SUNLIT SUNNED SUNNIER
SUNNING SUNNY SUNRISE SUNRISES SUNS SUNSET SUNSETS SUNSHINE SUNTAN SUNTANS SUP SUPER SUPERB SUPERIOR
SUPERS SUPPED SUPPER SUPPERS SUPPING SUPPLE SUPPLIED SUPPLIES SUPPLY SUPPORT SUPPORTS SUPPOSE
SUPPOSED SUPPOSES SUPREME SUPS SURE SURELY SURF SURFACE SURFACED SURFACES SURFED SURFEIT SURFEITS
SURFER SURFERS SURFING SURFS SURGE SURGED SURGEON SURGEONS SURGERY SURGES SURGING SURLY SURMISE
SURMISED SURMISES SURNAME SURNAMES SURPASS SURPLUS SURPRISE SURREAL SURROUND SURVEY SURVEYED SURVEYS
SURVIVAL SURVIVE SURVIVED SURVIVES SURVIVOR SUSHI SUSPECT SUSPECTS SUSPEND SUSPENDS SUSTAIN SUSTAINS
SWAB SWABBED SWABBING SWABS SWAG SWAGGED SWAGGER SWAGGERS SWAGS SWALLOW SWALLOWS SWAM SWAMP SWAMPED
SWAMPING SWAMPS SWAMPY SWAN SWANNED SWANS SWAP SWAPPED SWAPPING SWAPS SWARM SWARMED SWARMING SWARMS
SWAT SWATHE SWATHED SWATHES SWATHING SWATS SWATTED SWATTING SWAY SWAYED SWAYING SWAYS SWEAR SWEARING
SWEARS SWEAT SWEATED SWEATER SWEATERS SWEATING SWEATS SWEATY SWEEP SWEEPER SWEEPERS SWEEPING SWEEPS
SWEET SWEETEN SWEETENS SWEETER SWEETLY SWEETS SWELL SWELLED SWELLING SWELLS SWELTER SWELTERS SWEPT
SWERVE SWERVED SWERVES SWERVING SWIFT SWIFTLY SWIFTS SWIG SWIGGED SWIGGING SWIGS SWILL SWILLED
SWILLING SWILLS SWIM SWIMMER SWIMMERS SWIMMING SWIMS SWINDLE SWINDLED SWINDLES SWINE SWINES SWING
SWINGING SWINGS SWIPE SWIPED SWIPES SWIPING SWIRL SWIRLED SWIRLING SWIRLS SWISH SWISHED SWISHES
SWISHING SWITCH SWITCHED SWITCHES SWIVEL SWIVELED SWIVELS SWOLLEN SWOON SWOONED SWOONING SWOONS
SWOOP SWOOPED SWOOPING SWOOPS SWORD SWORDS SWORE SWORN SWUM SWUNG SYMBOL SYMBOLS SYMPATHY SYMPHONY
SYMPTOM SYMPTOMS SYNC SYNCED SYNCING SYNCS SYNONYM SYNONYMS SYNTAX SYRUP SYRUPS SYSTEM SYSTEMS
TAB TABBED TABBIES TABBING TABBY TABLE TABLED TABLES TABLET TABLETS TABLING TABOO TABOOED TABOOS
TABS TACIT TACK TACKED TACKING TACKLE TACKLED TACKLES TACKLING TACKS TACKY TACO TACOS TACT TACTFUL
TACTIC TACTICS TAD TADPOLE TADPOLES TADS TAG TAGGED TAGGING TAGS TAIL TAILED TAILING TAILOR TAILORED
TAILORS TAILS TAILWIND TAINT TAINTED TAINTING TAINTS TAKE TAKEN TAKER TAKERS TAKES TAKING TALC TALE
TALENT TALENTS TALES TALK TALKED TALKER TALKERS TALKING TALKS TALL TALLER TALLEST TALLIED TALLIES
TALLOW TALLY TALLYING TALON TALONS TAME TAMED TAMER TAMES TAMEST TAMING TAMPER TAMPERED TAMPERS TAN
TANAGER TANAGERS TANDEM TANDEMS TANG TANGENT TANGENTS TANGLE TANGLED TANGLES TANGLING TANGO TANGOED
TANGOING TANGOS TANGS TANGY TANK TANKED TANKER TANKERS TANKING TANKS TANNED TANNER TANNERS TANNING
TANS TANTRUM TANTRUMS TAP TAPE TAPED TAPER TAPERED TAPERING TAPERS TAPES TAPING TAPIOCA TAPIR TAPIRS
TAPPED TAPPING TAPS TAR TARDY TARE TARED TARES TARGET TARGETED TARGETS TARIFF TARIFFS TARING TARMAC
TARMACS TARN TARNISH TARNS TAROT TAROTS TARP TARPS TARRED TARRING TARS TART TARTAN TARTANS TARTED
TARTING TARTS TASK TASKED TASKING TASKS TASSEL TASSELS TASTE TASTED TASTER TASTERS TASTES TASTING
TASTY TATTOO TATTOOED TATTOOS TAUGHT TAUNT TAUNTED TAUNTING TAUNTS TAUT TAVERN TAVERNS TAWNY TAX
TAXED TAXES TAXI TAXIED TAXIING TAXING TAXIS TEA TEACH TEACHER TEACHERS TEACHES TEACHING TEACUP
TEACUPS TEAK TEAKS TEAL TEALS TEAM TEAMED TEAMING TEAMS TEAPOT TEAPOTS TEAR TEARED TEARFUL TEARING
TEARS TEARY TEAS TEASE TEASED TEASER TEASERS TEASES TEASING TEASPOON TECH TEDDIES TEDDY TEDIOUS
TEDIUM TEE TEED TEEING TEEM TEEMED TEEMING TEEMS TEEN TEENAGE TEENAGER TEENS TEES TEETER TEETERED
TEETERS TEETH TEETHED TELL TELLER TELLERS TELLING TELLS TEMP TEMPED TEMPER TEMPERED TEMPERS TEMPEST
TEMPESTS TEMPING TEMPLE TEMPLES TEMPO TEMPOS TEMPS TEMPT TEMPTED TEMPTING TEMPTS TEN TENANT TENANTS
TEND TENDED TENDER TENDERED TENDERS TENDING TENDON TENDONS TENDRIL TENDRILS TENDS TENET TENETS
TENNIS TENOR TENORS TENS TENSE TENSED TENSER TENSES TENSEST TENSING TENSION TENSIONS TENT TENTED
TENTH TENTHS TENTING TENTS TENURE TENURED TENURES TEPID TERM TERMED TERMINAL TERMING TERMITE
TERMITES TERMS TERN TERNS TERRACE TERRACES TERRAIN TERRAINS TERRIBLE TERRIER TERRIERS TERRIFIC
TERRIFY TERROR TERRORS TERSE TEST TESTED TESTER TESTERS TESTIFY TESTING TESTS TETHER TETHERED
TETHERS TEXT TEXTED TEXTILE TEXTILES TEXTING TEXTS TEXTURE TEXTURED TEXTURES THAN THANK THANKED
THANKFUL THANKING THANKS THAT THATCH THATCHED THATCHES THAW THAWED THAWING THAWS THE THEATER
THEATERS THEE THEFT THEFTS THEIR THEIRS THEM THEME THEMED THEMES THEN THEORIES THEORY THERAPY THERE
THEREBY THERMAL THERMALS THESE THESES THESIS THEY THICK THICKEN THICKENS THICKER THICKET THICKETS
THIEF THIGH THIGHS THIMBLE THIMBLES THIN THINE THING THINGS THINK THINKER THINKERS THINKING THINKS
THINNED THINNER THINNING THINS THIRD THIRDS THIRST THIRSTED THIRSTS THIRSTY THIRTEEN THIRTIES THIRTY
THIS THISTLE THISTLES THORN THORNS THORNY THOROUGH THOSE THOU THOUGH THOUGHT THOUGHTS THOUSAND
THRASH THRASHED THRASHES THREAD THREADED THREADS THREAT THREATS THREE THREES THRESH THRESHED
THRESHES THREW THRICE THRIFT THRIFTS THRIFTY THRILL THRILLED THRILLS THRIVE THRIVED THRIVES THRIVING
THROAT THROATS THROB THROBBED THROBS THRONE THRONES THRONG THRONGED THRONGS THROUGH THROW THROWING
THROWN THROWS THRUSH THRUSHES THRUST THRUSTS THUD THUDDED THUDDING THUDS THUG THUGS THUMB THUMBED
THUMBING THUMBS THUMP THUMPED THUMPING THUMPS THUNDER THUNDERS THURSDAY THUS THWART THWARTED THWARTS
THY THYME TIARA TIARAS TIC TICK TICKED TICKET TICKETED TICKETS TICKING TICKLE TICKLED TICKLES
TICKLING TICKS TICS TIDAL TIDE TIDED TIDES TIDIED TIDIER TIDIES TIDIEST TIDING TIDY TIDYING TIE TIED
TIER TIERED TIERS TIES TIFF TIFFED TIFFING TIFFS TIGER TIGERS TIGHT TIGHTEN TIGHTENS TIGHTER TIGHTLY
TIGHTS TILE TILED TILES TILING TILL TILLED TILLER TILLERS TILLING TILLS TILT TILTED TILTING TILTS
TIMBER TIMBERS TIMBRE TIMBRES TIME TIMED TIMELY TIMEOUT TIMEOUTS TIMER TIMERS TIMES TIMID TIMING TIN
TINDER TINE TINES TINGE TINGED TINGEING TINGES TINGING TINGLE TINGLED TINGLES TINGLING TINIER
TINIEST TINKER TINKERED TINKERS TINKLE TINKLED TINKLES TINKLING TINNED TINNING TINS TINSEL TINSELS
TINT TINTED TINTING TINTS TINY TIP TIPPED TIPPER TIPPERS TIPPING TIPS TIPSY TIPTOE TIPTOED TIPTOES
TIRADE TIRADES TIRE TIRED TIRELESS TIRES TIRING TISSUE TISSUES TITAN TITANS TITLE TITLED TITLES
TITLING TO TOAD TOADS TOAST TOASTED TOASTER TOASTERS TOASTIES TOASTING TOASTS TOASTY TOBACCO
TOBACCOS TODAY TODDLE TODDLED TODDLER TODDLERS TODDLES TODDLING TOE TOED TOES TOFFEE TOFFEES TOFU
TOGA TOGAED TOGAS TOGETHER TOGGLE TOGGLED TOGGLES TOGGLING TOIL TOILED TOILET TOILETS TOILING TOILS
TOKEN TOKENS TOLD TOLL TOLLED TOLLING TOLLS TOMATO TOMATOES TOMB TOMBED TOMBING TOMBS TOMCAT TOMCATS
TOME TOMES TOMORROW TON TONAL TONE TONED TONER TONERS TONES TONG TONGED TONGING TONGS TONGUE TONGUED
TONGUES TONIC TONICS TONIGHT TONING TONS TONSIL TONSILS TOO TOOK TOOL TOOLBOX TOOLED TOOLING TOOLS
TOOT TOOTED TOOTH TOOTHED TOOTING TOOTS TOP TOPAZ TOPAZES TOPIC TOPICAL TOPICS TOPPED TOPPING TOPPLE
TOPPLED TOPPLES TOPPLING TOPS TOPSOIL TOR TORCH TORCHED TORCHES TORCHING TORE TORN TORNADO TORPEDO
TORQUE TORQUED TORQUES TORRENT TORRENTS TORRID TORS TORSO TORSOS TORTOISE TORTURE TORTURED TORTURES
TOSS TOSSED TOSSES TOSSING TOT TOTAL TOTALED TOTALING TOTALLY TOTALS TOTE TOTED TOTEM TOTEMS TOTES
TOTING TOTS TOTTED TOTTER TOTTERED TOTTERS TOTTING TOUCAN TOUCANS TOUCH TOUCHED TOUCHES TOUCHING
TOUCHY TOUGH TOUGHED TOUGHER TOUGHS TOUPEE TOUPEES TOUR TOURED TOURING TOURIST TOURISTS TOURS TOUT
TOUTED TOUTING TOUTS TOW TOWARD TOWARDS TOWED TOWEL TOWELED TOWELING TOWELS TOWER TOWERED TOWERING
TOWERS TOWING TOWN TOWNS TOWS TOXIC TOXIN TOXINS TOY TOYED TOYING TOYS TRACE TRACED TRACER TRACERS
TRACES TRACING TRACK TRACKED TRACKER TRACKERS TRACKING TRACKS TRACT TRACTOR TRACTORS TRACTS TRADE
TRADED TRADER TRADERS TRADES TRADING TRAFFIC TRAFFICS TRAGEDY TRAGIC TRAIL TRAILED TRAILER TRAILERS
TRAILING TRAILS TRAIN TRAINED TRAINER TRAINERS TRAINING TRAINS TRAIT TRAITOR TRAITORS TRAITS TRAM
TRAMMED TRAMP TRAMPED TRAMPING TRAMPLE TRAMPLED TRAMPLES TRAMPS TRAMS TRANCE TRANCES TRANSFER
TRANSIT TRANSITS TRAP TRAPEZE TRAPEZES TRAPPED TRAPPER TRAPPERS TRAPPING TRAPS TRASH TRASHED TRASHES
TRASHING TRAUMA TRAUMAS TRAVEL TRAVELED TRAVELER TRAVELS TRAWL TRAWLED TRAWLER TRAWLERS TRAWLING
TRAWLS TRAY TRAYS TREACLE TREAD TREADING TREADS TREASON TREASURE TREAT TREATED TREATIES TREATING
TREATS TREATY TREBLE TREBLED TREBLES TREBLING TREE TREED TREEING TREES TREETOP TREETOPS TREK TREKKED
TREKKING TREKS TRELLIS TREMBLE TREMBLED TREMBLES TREMOR TREMORS TRENCH TRENCHES TREND TRENDED
TRENDIES TRENDING TRENDS TRENDY TRESTLE TRESTLES TRIAD TRIADS TRIAL TRIALED TRIALS TRIANGLE TRIBAL
TRIBE TRIBES TRIBUTE TRIBUTES TRICK TRICKED TRICKING TRICKLE TRICKLED TRICKLES TRICKS TRICKY TRIDENT
TRIDENTS TRIED TRIES TRIFLE TRIFLED TRIFLES TRIFLING TRIGGER TRIGGERS TRILL TRILLED TRILLING TRILLS
TRILOGY TRIM TRIMMED TRIMMING TRIMS TRINKET TRINKETS TRIO TRIOS TRIP TRIPE TRIPLE TRIPLED TRIPLES
TRIPLET TRIPLETS TRIPLING TRIPOD TRIPODS TRIPPED TRIPPING TRIPS TRITE TRIUMPH TRIUMPHS TRIVIA
TRIVIAL TROD TRODDEN TROLL TROLLED TROLLEY TROLLEYS TROLLING TROLLS TROOP TROOPED TROOPER TROOPERS
TROOPING TROOPS TROPE TROPES TROPHIES TROPHY TROPIC TROPICAL TROPICS TROT TROTS TROTTED TROTTING
TROUBLE TROUBLED TROUBLES TROUGH TROUGHS TROUPE TROUPED TROUPES TROUSERS TROUT TROUTS TROVE TROVES
TROWEL TROWELS TRUANT TRUANTS TRUCE TRUCES TRUCK TRUCKED TRUCKING TRUCKS TRUDGE TRUDGED TRUDGES
TRUDGING TRUE TRUED TRUER TRUES TRUEST TRUFFLE TRUFFLES TRUING TRULY TRUMPET TRUMPETS TRUNDLE
TRUNDLED TRUNDLES TRUNK TRUNKS TRUSS TRUSSED TRUSSES TRUSSING TRUST TRUSTED TRUSTEE TRUSTEES
TRUSTIES TRUSTING TRUSTS TRUSTY TRUTH TRUTHS TRY TRYING TSUNAMI TSUNAMIS TUB TUBA TUBAS TUBE TUBED
TUBER TUBERS TUBES TUBING TUBS TUCK TUCKED TUCKING TUCKS TUESDAY TUFT TUFTED TUFTING TUFTS TUG
TUGGED TUGGING TUGS TUITION TULIP TULIPS TUMBLE TUMBLED TUMBLER TUMBLERS TUMBLES TUMBLING TUMMIES
TUMMY TUMULT TUMULTS TUN TUNA TUNAS TUNDRA TUNDRAS TUNE TUNED TUNEFUL TUNER TUNERS TUNES TUNIC
TUNICS TUNING TUNNEL TUNNELED TUNNELS TUNS TURBAN TURBANS TURBINE TURBINES TURBO TURBOS TUREEN
TUREENS TURF TURFED TURFING TURFS TURKEY TURKEYS TURMOIL TURMOILS TURN TURNED TURNER TURNERS TURNING
TURNIP TURNIPS TURNS TURRET TURRETS TURTLE TURTLES TUSK TUSKED TUSKS TUSSLE TUSSLED TUSSLES TUSSLING
TUTOR TUTORED TUTORING TUTORS TUTU TUTUS TUXEDO TUXEDOS TWANG TWANGED TWANGING TWANGS TWEAK TWEAKED
TWEAKING TWEAKS TWEED TWEEDS TWEET TWEETED TWEETING TWEETS TWELFTH TWELFTHS TWELVE TWELVES TWENTIES
TWENTY TWICE TWIDDLE TWIDDLED TWIDDLES TWIG TWIGGED TWIGS TWILIGHT TWIN TWINE TWINED TWINES TWINGE
TWINGED TWINGES TWINGING TWINING TWINKLE TWINKLED TWINKLES TWINNED TWINNING TWINS TWIRL TWIRLED
TWIRLING TWIRLS TWIST TWISTED TWISTER TWISTERS TWISTING TWISTS TWIT TWITCH TWITCHED TWITCHES TWITS
TWITTED TWITTER TWITTERS TWITTING TWO TWOS TYCOON TYCOONS TYING TYKE TYKES TYPE TYPED TYPES TYPHOON
TYPHOONS TYPICAL TYPING TYPIST TYPISTS TYPO TYPOS TYRANNY TYRANT TYRANTS
UDDER UDDERS UGH UGLIER UGLIEST UGLY UH UKULELE UKULELES ULCER ULCERS ULNA ULTIMATE ULTRA ULTRAS UM
UMBRELLA UMPIRE UMPIRED UMPIRES UMPIRING UNABLE UNAWARE UNAWARES UNBOLT UNBOLTED UNBOLTS UNCANNY
UNCLE UNCLEAR UNCLES UNCOMMON UNCORK UNCORKED UNCORKS UNCOVER UNCOVERS UNCUT UNDER UNDERGO UNDID
UNDO UNDOES UNDOING UNDONE UNDUE UNDULY UNEARTH UNEARTHS UNEASE UNEASY UNEQUAL UNEVEN UNFAIR UNFIT
UNFITS UNFOLD UNFOLDED UNFOLDS UNFURL UNFURLED UNFURLS UNHAPPY UNHEARD UNHOOK UNHOOKED UNHOOKS
UNICORN UNICORNS UNIFIED UNIFIES UNIFORM UNIFORMS UNIFY UNIFYING UNION UNIONS UNIQUE UNISON UNIT
UNITE UNITED UNITES UNITIES UNITING UNITS UNITY UNIVERSE UNJUST UNKIND UNKNOWN UNKNOWNS UNLEASH
UNLESS UNLIKE UNLIKELY UNLIT UNLOAD UNLOADED UNLOADS UNLOCK UNLOCKED UNLOCKS UNLUCKY UNMASK UNMASKED
UNMASKS UNPACK UNPACKED UNPACKS UNPAID UNPLUG UNPLUGS UNRAVEL UNRAVELS UNREAD UNREAL UNREST UNRIPE
UNROLL UNROLLED UNROLLS UNRULY UNSAFE UNSAID UNSEAT UNSEATED UNSEATS UNSEEN UNSUNG UNSURE UNTAMED
UNTIDY UNTIE UNTIED UNTIES UNTIL UNTO UNTOLD UNTRUE UNUSED UNUSUAL UNVEIL UNVEILED UNVEILS UNWELL
UNWIND UNWINDS UNWISE UNWRAP UNWRAPS UNZIP UNZIPPED UNZIPS UP UPBEAT UPBEATS UPDATE UPDATED UPDATES
UPDATING UPEND UPENDED UPENDING UPENDS UPGRADE UPGRADED UPGRADES UPHELD UPHILL UPHILLS UPHOLD
UPHOLDS UPKEEP UPLAND UPLANDS UPLIFT UPLIFTED UPLIFTS UPLOAD UPLOADED UPLOADS UPON UPPED UPPER
UPPERS UPRIGHT UPRIGHTS UPROAR UPROARS UPROOT UPROOTED UPROOTS UPS UPSET UPSETS UPSHOT UPSHOTS
UPSIDE UPSIDES UPSTAGE UPSTAGED UPSTAGES UPSTAIRS UPSTART UPSTARTS UPTAKE UPTAKES UPTOWN UPTURN
UPTURNED UPTURNS UPWARD UPWARDS URBAN URCHIN URCHINS URGE URGED URGENCY URGENT URGES URGING URN URNS
US USABLE USAGE USAGES USE USED USEFUL USELESS USER USERS USES USHER USHERED USHERING USHERS USING
USUAL USUALLY UTENSIL UTENSILS UTILITY UTMOST UTOPIA UTOPIAS UTTER UTTERED UTTERING UTTERLY UTTERS
VACANCY VACANT VACATE VACATED VACATES VACATING VACATION VACCINE VACCINES VACUUM VACUUMED VACUUMS
VAGUE VAGUELY VAIN VAINLY VALE VALES VALET VALETED VALETS VALIANT VALID VALLEY VALLEYS VALOR
VALUABLE VALUE VALUED VALUES VALUING VALVE VALVED VALVES VALVING VAMP VAMPED VAMPING VAMPIRE
VAMPIRES VAMPS VAN VANDAL VANDALS VANE VANES VANILLA VANILLAS VANISH VANISHED VANISHES VANITIES
VANITY VANNED VANNING VANS VANTAGE VANTAGES VAPOR VAPORS VARIANT VARIANTS VARIED VARIES VARIETY
VARIOUS VARNISH VARY VARYING VASE VASES VAST VASTLY VASTS VAT VATS VATTED VATTING VAULT VAULTED
VAULTING VAULTS VEAL VEER VEERED VEERING VEERS VEG VEGAN VEGANS VEGGED VEGGING VEHICLE VEHICLES VEIL
VEILED VEILING VEILS VEIN VEINED VEINING VEINS VELVET VELVETY VEND VENDED VENDING VENDOR VENDORS
VENDS VENEER VENEERS VENISON VENOM VENT VENTED VENTING VENTS VENTURE VENTURED VENTURES VENUE VENUES
VERANDA VERANDAS VERB VERBAL VERBALS VERBS VERDANT VERDICT VERDICTS VERGE VERGED VERGES VERGING
VERIFIED VERIFIES VERIFY VERMIN VERNAL VERSE VERSED VERSES VERSING VERSION VERSIONS VERSUS VERTEX
VERTEXES VERTICAL VERTIGO VERVE VERY VESSEL VESSELS VEST VESTED VESTING VESTS VET VETERAN VETERANS
VETO VETOED VETOES VETOING VETS VETTED VETTING VEX VEXED VEXES VEXING VIA VIABLE VIAL VIALS VIBE
VIBES VIBRANT VIBRATE VIBRATED VIBRATES VICAR VICARS VICE VICED VICES VICING VICINITY VICIOUS VICTIM
VICTIMS VICTOR VICTORS VICTORY VIDEO VIDEOED VIDEOING VIDEOS VIE VIED VIES VIEW VIEWED VIEWER
VIEWERS VIEWING VIEWS VIGIL VIGILS VIGOR VILE VILLA VILLAGE VILLAGES VILLAIN VILLAINS VILLAS VIM
VINE VINEGAR VINES VINEYARD VINTAGE VINTAGES VINYL VINYLS VIOLA VIOLAS VIOLENCE VIOLENT VIOLET
VIOLETS VIOLIN VIOLINS VIPER VIPERS VIRAL VIREO VIREOS VIRTUAL VIRTUE VIRTUES VIRUS VIRUSES VISA
VISAED VISAING VISAS VISE VISED VISES VISIBLE VISING VISION VISIONS VISIT VISITED VISITING VISITOR
VISITORS VISITS VISOR VISORS VISTA VISTAS VISUAL VISUALS VITAL VITALS VITAMIN VITAMINS VIVID VIXEN
VIXENS VOCAL VOCALS VODKA VODKAS VOGUE VOGUES VOICE VOICED VOICES VOICING VOID VOIDED VOIDING VOIDS
VOLCANO VOLE VOLES VOLLEY VOLLEYED VOLLEYS VOLT VOLTAGE VOLTAGES VOLTS VOLUME VOLUMES VORTEX
VORTEXES VOTE VOTED VOTER VOTERS VOTES VOTING VOUCH VOUCHED VOUCHER VOUCHERS VOUCHES VOUCHING VOW
VOWED VOWEL VOWELS VOWING VOWS VOYAGE VOYAGED VOYAGER VOYAGERS VOYAGES VOYAGING VULGAR VULTURE
VULTURES
WACKY WAD WADDED WADDING WADDLE WADDLED WADDLES WADDLING WADE WADED WADER WADERS WADES WADING WADS
WAFER WAFERS WAFFLE WAFFLED WAFFLES WAFFLING WAFT WAFTED WAFTING WAFTS WAG WAGE WAGED WAGER WAGERED
WAGERING WAGERS WAGES WAGGED WAGGING WAGGLE WAGGLED WAGGLES WAGGLING WAGING WAGON WAGONS WAGS
WAGTAIL WAGTAILS WAIF WAIFS WAIL WAILED WAILING WAILS WAIST WAISTS WAIT WAITED WAITER WAITERS
WAITING WAITS WAIVE WAIVED WAIVER WAIVERS WAIVES WAIVING WAKE WAKED WAKEN WAKENED WAKENING WAKENS
WAKES WAKING WALK WALKED WALKER WALKERS WALKING WALKS WALKWAY WALKWAYS WALL WALLED WALLET WALLETS
WALLING WALLOP WALLOPED WALLOPS WALLOW WALLOWED WALLOWS WALLS WALNUT WALNUTS WALRUS WALRUSES WALTZ
WALTZED WALTZES WALTZING WAN WAND WANDER WANDERED WANDERER WANDERS WANDS WANE WANED WANES WANING
WANT WANTED WANTING WANTON WANTONS WANTS WAR WARBLE WARBLED WARBLER WARBLERS WARBLES WARBLING WARD
WARDED WARDEN WARDENS WARDING WARDROBE WARDS WARE WARES WARFARE WARILY WARLOCK WARLOCKS WARM WARMED
WARMER WARMEST WARMING WARMLY WARMS WARMTH WARN WARNED WARNING WARNINGS WARNS WARP WARPED WARPING
WARPS WARRANT WARRANTS WARRED WARREN WARRENS WARRING WARRIOR WARRIORS WARS WART WARTHOG WARTHOGS
WARTS WARY WAS WASH WASHED WASHER WASHERS WASHES WASHING WASP WASPS WASTAGE WASTE WASTED WASTER
WASTERS WASTES WASTING WATCH WATCHED WATCHER WATCHERS WATCHES WATCHING WATER WATERED WATERING WATERS
WATERWAY WATERY WATT WATTS WAVE WAVED WAVER WAVERED WAVERING WAVERS WAVES WAVING WAVY WAX WAXED
WAXES WAXING WAXWING WAXWINGS WAXY WAY WAYS WAYSIDE WAYSIDES WAYWARD WE WEAK WEAKEN WEAKENED WEAKENS
WEAKER WEAKEST WEAKLY WEAKNESS WEALTH WEALTHY WEAN WEANED WEANING WEANS WEAPON WEAPONS WEAR WEARER
WEARERS WEARIED WEARIES WEARING WEARS WEARY WEARYING WEASEL WEASELED WEASELS WEATHER WEATHERS WEAVE
WEAVED WEAVER WEAVERS WEAVES WEAVING WEB WEBBED WEBBING WEBS WEBSITE WEBSITES WED WEDDED WEDDING
WEDDINGS WEDGE WEDGED WEDGES WEDGING WEDS WEE WEED WEEDED WEEDING WEEDS WEEDY WEEING WEEK WEEKDAY
WEEKDAYS WEEKEND WEEKENDS WEEKLIES WEEKLY WEEKS WEEP WEEPING WEEPS WEES WEEVIL WEEVILS WEIGH WEIGHED
WEIGHING WEIGHS WEIGHT WEIGHTED WEIGHTS WEIGHTY WEIR WEIRD WEIRS WELCOME WELCOMED WELCOMES WELD
WELDED WELDER WELDERS WELDING WELDS WELFARE WELL WELLED WELLING WELLS WELT WELTED WELTING WELTS WEND
WENDED WENDING WENDS WENT WEPT WERE WEST WESTERN WESTERNS WESTWARD WET WETLAND WETLANDS WETS WETTER
WETTEST WETTING WHACK WHACKED WHACKING WHACKS WHALE WHALED WHALER WHALERS WHALES WHALING WHAM
WHAMMED WHAMS WHARF WHAT WHATEVER WHATS WHEAT WHEEL WHEELED WHEELING WHEELS WHEEZE WHEEZED WHEEZES
WHEEZING WHEN WHENCE WHENEVER WHENS WHERE WHEREAS WHERES WHEREVER WHET WHETHER WHETS WHETTED
WHETTING WHEY WHICH WHIFF WHIFFED WHIFFING WHIFFS WHILE WHILED WHILES WHILING WHIM WHIMPER WHIMPERS
WHIMS WHIMSIES WHIMSY WHINE WHINED WHINES WHINING WHINNIED WHINNIES WHINNY WHIP WHIPPED WHIPPING
WHIPS WHIR WHIRL WHIRLED WHIRLING WHIRLS WHIRRED WHIRRING WHIRS WHISK WHISKED WHISKER WHISKERS
WHISKING WHISKS WHISKY WHISPER WHISPERS WHISTLE WHISTLED WHISTLES WHIT WHITE WHITED WHITER WHITES
WHITEST WHITING WHITS WHITTLE WHITTLED WHITTLES WHIZ WHIZZED WHIZZING WHO WHOA WHOEVER WHOLE WHOLES
WHOLLY WHOM WHOOP WHOOPED WHOOPING WHOOPS WHOSE WHY WICK WICKED WICKER WICKERS WICKET WICKETS WICKS
WIDE WIDELY WIDEN WIDENED WIDENING WIDENS WIDER WIDEST WIDGET WIDGETS WIDOW WIDOWED WIDOWS WIDTH
WIDTHS WIELD WIELDED WIELDING WIELDS WIFE WIG WIGGED WIGGING WIGGLE WIGGLED WIGGLES WIGGLING WIGS
WIGWAM WIGWAMS WIKI WIKIS WILD WILDCAT WILDCATS WILDER WILDEST WILDLIFE WILDLY WILDS WILE WILED
WILES WILING WILL WILLED WILLING WILLOW WILLOWS WILLS WILT WILTED WILTING WILTS WILY WIMP WIMPED
WIMPING WIMPS WIN WINCE WINCED WINCES WINCH WINCHED WINCHES WINCHING WINCING WIND WINDED WINDIER
WINDING WINDMILL WINDOW WINDOWS WINDS WINDY WINE WINED WINERIES WINERY WINES WING WINGED WINGER
WINGERS WINGING WINGS WINGSPAN WINING WINK WINKED WINKING WINKS WINNER WINNERS WINNING WINNINGS WINS
WINSOME WINTER WINTERED WINTERS WINTRY WIPE WIPED WIPER WIPERS WIPES WIPING WIRE WIRED WIRELESS
WIRES WIRING WIRY WISDOM WISE WISED WISELY WISER WISES WISEST WISH WISHED WISHES WISHFUL WISHING
WISING WISP WISPS WISPY WISTFUL WIT WITCH WITCHED WITCHES WITH WITHED WITHER WITHERED WITHERS WITHIN
WITHING WITHOUT WITNESS WITS WITTED WITTING WITTY WIZARD WIZARDS WOBBLE WOBBLED WOBBLES WOBBLING
WOBBLY WOE WOEFUL WOES WOK WOKE WOKEN WOKS WOLF WOLFED WOLFING WOLFS WOLVES WOMAN WOMB WOMBAT
WOMBATS WOMBS WOMEN WON WONDER WONDERED WONDERS WOO WOOD WOODED WOODEN WOODIES WOODLAND WOODS
WOODWIND WOODY WOOED WOOF WOOFED WOOFER WOOFERS WOOFING WOOFS WOOING WOOL WOOLEN WOOLENS WOOLLIES
WOOLLY WOOS WORD WORDED WORDING WORDS WORDY WORE WORK WORKDAY WORKDAYS WORKED WORKER WORKERS WORKING
WORKMAN WORKOUT WORKOUTS WORKS WORKSHOP WORLD WORLDLY WORLDS WORM WORMED WORMING WORMS WORN WORRIED
WORRIES WORRY WORRYING WORSE WORSEN WORSENED WORSENS WORSHIP WORSHIPS WORST WORSTED WORSTS WORTH
WORTHIES WORTHY WOULD WOULDS WOUND WOUNDED WOUNDING WOUNDS WOVE WOVEN WOW WOWED WOWING WOWS WRAITH
WRAITHS WRANGLE WRANGLED WRANGLES WRAP WRAPPED WRAPPER WRAPPERS WRAPPING WRAPS WRATH WREAK WREAKED
WREAKING WREAKS WREATH WREATHE WREATHED WREATHES WREATHS WRECK WRECKED WRECKING WRECKS WREN WRENCH
WRENCHED WRENCHES WRENS WREST WRESTED WRESTING WRESTLE WRESTLED WRESTLES WRESTS WRETCH WRETCHES
WRIGGLE WRIGGLED WRIGGLES WRING WRINGING WRINGS WRINKLE WRINKLED WRINKLES WRIST WRISTS WRIT WRITE
WRITER WRITERS WRITES WRITHE WRITHED WRITHES WRITHING WRITING WRITINGS WRITS WRITTEN WRONG WRONGED
WRONGING WRONGS WROTE WROUGHT WRUNG WRY
YACHT YACHTED YACHTING YACHTS YAK YAKKED YAKKING YAKS YAM YAMMER YAMMERED YAMMERS YAMS YANK YANKED
YANKING YANKS YAP YAPPED YAPPING YAPS YARD YARDS YARN YARNS YAW YAWED YAWING YAWN YAWNED YAWNING
YAWNS YAWS YAY YEA YEAH YEAHS YEAR YEARLIES YEARLY YEARN YEARNED YEARNING YEARNS YEARS YEAS YEAST
YEASTS YELL YELLED YELLING YELLOW YELLOWED YELLOWS YELLS YELP YELPED YELPING YELPS YEN YENS YEP YEPS
YES YESES YESSED YESSING YET YETI YETIS YEW YEWS YIELD YIELDED YIELDING YIELDS YIN YIP YIPPED
YIPPING YIPS YODEL YODELED YODELING YODELS YOGA YOGI YOGIS YOGURT YOGURTS YOKE YOKED YOKES YOKING
YOLK YOLKED YOLKS YON YONDER YORE YOU YOUNG YOUNGER YOUR YOURS YOURSELF YOUTH YOUTHFUL YOUTHS YOWL
YOWLED YOWLING YOWLS YUCK YULE YUM YUMMY YURT YURTS
ZANIES ZANY ZAP ZAPPED ZAPPING ZAPS ZEAL ZEALOT ZEALOTS ZEALOUS ZEBRA ZEBRAS ZED ZEDS ZEN ZENITH
ZENITHS ZENNED ZENS ZERO ZEROED ZEROES ZEROING ZEROS ZEST ZESTS ZESTY ZIGZAG ZIGZAGS ZINC ZINCS ZING
ZINGED ZINGING ZINGS ZIP ZIPPED ZIPPER ZIPPERED ZIPPERS ZIPPING ZIPS ZITHER ZITHERS ZODIAC ZODIACS
ZOMBIE ZOMBIES ZONE ZONED ZONES ZONING ZOO ZOOLOGY ZOOM ZOOMED ZOOMING ZOOMS ZOOS
