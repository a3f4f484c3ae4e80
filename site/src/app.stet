import calls { CallError }
import ./frame { Frame }
import ./parts/missing { Missing }
import ./screens/object
import ./screens/overview
import ./screens/search

view NotFound(error: CallError) at else in Frame { <Missing kind="page"/> }
