// What tests use to save and load a Board, as the engine does.
import bytes
import codec
import server/state_machine { InRows }
import ./board { Board, Row }

pub fn save_and_load(board: Board) -> Board {
  var loaded = Board.new()
  board.each_row(row => {
    loaded.restore(bytes.try_decode<Row>(bytes.encode(row)) else panic("it doesn't open"))
  })

  loaded
}

pub fn from_hex(text: Str) -> List<u8> {
  codec.from_hex(text.replace("\n", "")) else panic("it's hex")
}

// Loads what an earlier build saved in one piece.
pub fn load_whole(hex: Str) -> Board {
  var board = Board.new()
  if not board.restore_whole(from_hex(hex)) { panic("it doesn't open") }
  board
}
