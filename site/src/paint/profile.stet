// The mud's surface along the cutaway, in a form that a shader can read.
import shading { Vec2, vec2 }
import ../life/flats { Flats }
import ../rules/mud { column_count }

pub data Profile { columns: [Vec2; column_count] }
pub data Surface { height: F32, algae: F32 }

pub fn Profile.of(source: Flats) -> Profile {
  var columns = [Vec2.zero(); column_count]
  for k in 0..column_count { columns[k] = vec2(source.column_height(k), source.algae[k]) }
  Profile { columns }
}

pub fn Profile.at(self, x: F32) -> Surface {
  (left, across) = flats.locate(x)
  both = @columns[left].mix(@columns[left + 1], across)
  Surface { height: both.x, algae: both.y }
}
