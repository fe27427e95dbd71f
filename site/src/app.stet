// The page starts here. Its screens are in the files that this one imports.
import calls { CallError }
import ./city
import ./layout { Layout, NotFound }
import ./tonight
import ./workshop

view Elsewhere(_: CallError) at else in Layout { <NotFound/> }
