// What the tide table says. It's in whole seconds, so most frames change none of it.
import fields
import ../life/father { Father }
import ../life/flats { Flats }
import ../rules/clock { second }
import ../rules/forecast { tides_foretold }
import ../rules/tide { Tide }

// `seconds` is none if the tide has no time left over his door.
pub data Cell { seconds: Size?, is_unexpected: Bool }

// There's a cell for each father.
pub data Row { number: Size, cells: List<Cell> }
pub Row is fields.Fields

pub fn of(now: Tide, fathers: [Father], ground: Flats) -> List<Row> {
  List.filled_by(tides_foretold, ahead => {
    number = now.number + ahead
    Row { number, cells: fathers.map(father => cell(now, number, father, ground)) }
  })
}

fn cell(now: Tide, number: Size, father: Father, ground: Flats) -> Cell {
  ticks = forecast.cover(now, number, father.burrow.door_height(ground)).ticks()
  if ticks == 0 { return Cell { seconds: none, is_unexpected: false } }
  so_far = if number == now.number { father.memory.shut_for } else { 0 }
  Cell { seconds: ticks / second, is_unexpected: so_far + ticks > father.memory.expected_tide() }
}

pub fn Cell.text(self) -> Text {
  if @seconds is some(count) { "{count}" } else { "–" }
}
