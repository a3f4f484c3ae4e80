import calls { CallError }
import ./frame { Frame }
import ./parts/missing { Missing }
import ./screens/object
import ./screens/overview
import ./screens/properties
import ./screens/questions
import ./screens/search
import ./screens/theorems

view NotFound(_: CallError) at else in Frame { <Missing kind="page"/> }
