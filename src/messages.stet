// What the coordinator and the nodes say to each other. Any message may be lost, come late or come
// twice.
import ./backup { Backup }
import ./cluster { NodeId }
import ./grid { Axis, Cell }
import ./piece { Piece }
import ./planner { Source }

pub type Address = coordinator | node(NodeId)

// Asks for the XOR of some members of the target's row or column.
pub data Request { target: Cell, axis: Axis, sources: List<Source> }

pub type Message =
  | rebuild(Request)  // To a new home: gather these, which are the whole line, and keep the result.
  | gather(Request)  // To a helper: gather these, and send back one piece.
  | piece(target: Cell, axis: Axis, piece: Piece)  // The answer to `gather`.
  | rebuilt(Cell)  // The answer to `rebuild`: the fragment is on my disk.

pub data Envelope { from: Address, to: Address, message: Message }

// If it carries a piece, that was made from the original fragments of the line that it names.
pub spec fn Envelope.is_genuine(self, original: Backup) -> Bool {
  if @message is :piece(target, axis, piece) { piece.members == original.members(target, axis) }
}
