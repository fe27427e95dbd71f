// The page starts here. Its screens are in the files that this one imports.
import calls { CallError }
import ./city
import ./copying { BrowserCopier, Copier }
import ./draft
import ./layout { Layout, NotFound }
import ./progress
import ./shared_tower
import ./tonight
import ./trial
import ./workshop

with Copier = BrowserCopier {}

// No screen can change what's saved, except by making a move, starting a trial or keeping the
// draft.
claim never uses Storage.set except [progress.make, trial.start, draft.keep]

view Elsewhere(_: CallError) at else in Layout { <NotFound/> }
