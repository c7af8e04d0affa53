// A call is what the cutter asks for in one breath. A line may have several, between commas.
import ./moves { GirthCall, Move }

pub type Call = seam(Move) | girth(GirthCall)
