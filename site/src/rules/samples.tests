// Moths for other tests to use.
import ./genes { Genes }
import ./moth { Moth }

pub const plain = Genes {
  shade: 10,
  hue: 10,
  bands: 10,
  spacing: 10,
  speckles: 0,
  motif: :straight,
  angle: 0,
}

pub fn plain_moths(count: Size) -> List<Moth> {
  List.filled_by(count, index => Moth { name: "Moth {index}", genes: plain })
}
