// A drawing of each item, as SVG paths in a square of 48. The canvas and the notebook share them.
import ../rules/expeditions { Expedition, Item, Relic }

// A part with a `width` is a line, and one without is filled.
pub data Part { path: Text, color: Literal, width: F64 = 0.0 }

fn shape(path: Str, color: Literal) -> Part { Part { path, color } }
fn line(path: Str, color: Literal, width: F64) -> Part { Part { path, color, width } }

fn disc(x: Int, y: Int, radius: F64, color: Literal) -> Part {
  half = "a{radius} {radius} 0 0 0"
  shape("M{x} {y}m{-radius} 0{half} {2.0 * radius} 0{half} {-2.0 * radius} 0z", color)
}

fn ring(x: Int, y: Int, radius: F64, color: Literal, width: F64) -> Part {
  Part { ..disc(x, y, radius, color), width }
}

const brass: Literal = "#e3b04b"
const old_brass: Literal = "#a87528"
const steel: Literal = "#c3ccd4"
const iron: Literal = "#5b6370"
const black: Literal = "#25232b"
const cream: Literal = "#fbf1d9"
const wood: Literal = "#c58a4e"
const leather: Literal = "#6d3f26"
const red: Literal = "#d8402f"
const glass: Literal = "#bfe6ee"

pub fn parts(item: Item) -> List<Part> {
  match item {
    :relic(relic) => relic_parts(relic)
    :tin(expedition) => tin_parts(expedition)
  }
}

// Its label is in its party's color.
fn tin_parts(expedition: Expedition) -> List<Part> {
  [
    shape("M7 16h34v21q0 4-4 4H11q-4 0-4-4z", steel),
    shape("M7 21h34v14H7z", expedition.color),
    shape("M8 9h32q3 0 3 3v5H5v-5q0-3 3-3z", iron),
    line("M10 12h12", steel, 1.4),
    line("M12 26h6M12 30h4M30 26h6M32 30h4", black, 1.2),
  ]
}

fn relic_parts(relic: Relic) -> List<Part> {
  match relic {
    :mug => [
      line("M33 17c12-2 12 16 0 15", cream, 3.5),
      shape("M8 11h26v24q0 5-5 5H13q-5 0-5-5z", cream),
      shape("M8 21h26v7H8z", red),
      line("M8 11h26", "#24457e", 3.0),
      shape("M11 33l4-1 2 3-4 2z", black),
    ]
    :cassette => [
      shape("M5 10h38q2 0 2 2v24q0 2-2 2H5q-2 0-2-2V12q0-2 2-2z", black),
      shape("M7 13h34v16H7z", cream),
      shape("M7 19h34v8H7z", "#f0823c"),
      line("M16 23h16", black, 7.0),
      disc(16, 23, 2.2, cream),
      disc(32, 23, 2.2, cream),
      shape("M12 38l2-6h20l2 6z", iron),
    ]
    :goggles => [
      line("M5 23C0 6 48 6 43 23", red, 3.5),
      shape("M9 18h30q6 0 6 8 0 10-9 10-5 0-8-4-4-4-8 0-3 4-8 4-9 0-9-10 0-8 6-8z", cream),
      shape("M10 21h28q4 0 4 5 0 7-6 7-4 0-6-3-6-5-12 0-2 3-6 3-6 0-6-7 0-5 4-5z", "#ef9426"),
      line("M11 28l4-4M33 28l4-4", "#ffe2a8", 1.5),
    ]
    :knight => [
      shape("M15 37c0-7 6-10 8-15-4 1-6 4-9 4l-4-5 9-11 1-6 5 4c11 2 12 16 10 29z", cream),
      line("M26 11c6 3 7 12 6 22", wood, 2.0),
      disc(20, 15, 1.3, black),
      shape("M13 36h24v3l2 2v3H11v-3l2-2z", "#e6cfa0"),
    ]
    :camera => [
      line("M17 11c2-7 12-7 14 0", wood, 2.5),
      shape("M9 10h30v32H9z", leather),
      line("M11.5 12.5h25v27h-25z", brass, 1.0),
      disc(24, 29, 8.0, steel),
      disc(24, 29, 5.5, black),
      disc(22, 27, 1.5, glass),
      disc(16, 17, 2.3, glass),
      disc(32, 17, 2.3, glass),
    ]
    :record => [
      disc(24, 24, 20.0, black),
      ring(24, 24, 16.0, "#4c4a58", 0.8),
      ring(24, 24, 12.0, "#4c4a58", 0.8),
      line("M11 19a14 14 0 0 1 8-8", steel, 1.5),
      disc(24, 24, 7.0, red),
      disc(24, 24, 1.3, cream),
    ]
    :crown => [
      shape("M8 36L4 15l11 9 9-15 9 15 11-9-4 21z", brass),
      shape("M8 34h32v6H8z", old_brass),
      disc(4, 14, 2.5, cream),
      disc(24, 8, 2.8, cream),
      disc(44, 14, 2.5, cream),
      shape("M24 22l4 5-4 5-4-5z", "#e0407c"),
      disc(14, 30, 1.8, "#39b9a6"),
      disc(34, 30, 1.8, "#39b9a6"),
    ]
    :reel => [
      line("M22 39c10 3 14-5 23 2", "#b4642a", 3.5),
      disc(22, 22, 19.0, steel),
      disc(22, 11, 4.8, leather),
      disc(32, 19, 4.8, leather),
      disc(28, 31, 4.8, leather),
      disc(16, 31, 4.8, leather),
      disc(12, 19, 4.8, leather),
      disc(22, 22, 2.0, black),
    ]
    :teapot => [
      line("M35 21c13-5 13 14-1 13", cream, 3.0),
      shape("M13 35C5 33 7 23 2 18h5c2 4 3 7 7 7z", cream),
      shape("M17 17h14c10 6 9 18 1 23H16c-8-5-9-17 1-23z", cream),
      shape("M16 17c2-7 14-7 16 0z", "#3767b8"),
      disc(24, 10, 2.2, cream),
      line("M14 29q3.3-5 6.6 0t6.7 0 6.7 0", "#3767b8", 2.0),
    ]
    :mitten => [
      shape("M17 35c-2-4-11-9-10-14 1-4 6-3 9 1-2-24 23-24 21-2l-2 15z", red),
      line("M19 20l3-3 3 3 3-3 3 3 3-3M19 27l3-3 3 3 3-3 3 3 3-3", cream, 1.4),
      shape("M16 34h20v10H16z", cream),
      line("M21 36v6M26 36v6M31 36v6", "#d9c49a", 1.2),
    ]
    :watch => [
      ring(24, 6, 3.5, steel, 1.6),
      shape("M21 8h6v5h-6z", steel),
      disc(24, 28, 17.0, steel),
      disc(24, 28, 14.0, cream),
      line("M24 16v2M24 38v2M12 28h2M34 28h2", iron, 1.2),
      line("M33 23l-9 5 5.5 4", black, 1.6),
    ]
    :axe => [
      line("M9 41L31 11", wood, 3.6),
      shape("M7 39l4 3-6 4z", steel),
      shape("M18 7l3-5 9 5c8 3 14 12 16 20-5-6-10-11-18-14z", steel),
      line("M17 27l4 3M15 30l4 3", leather, 1.6),
    ]
    :compass => [
      ring(24, 5, 3.0, old_brass, 1.8),
      disc(24, 26, 19.0, brass),
      disc(24, 26, 15.0, cream),
      line("M24 12v28M10 26h28", "#cdb88a", 0.9),
      shape("M21 24l11-9-5 13z", red),
      shape("M21 24l-5 13 11-9z", black),
      disc(24, 26, 1.6, brass),
    ]
    :spyglass => [
      shape("M3 37l12-8 3 4-12 8z", old_brass),
      shape("M13 29l12-9 4 6-12 9z", brass),
      shape("M22 21L37 9l7 10-16 10z", leather),
      shape("M35 9l5-3 8 12-5 3z", brass),
      line("M22 21l6 8", old_brass, 2.0),
    ]
    :spectacles => [
      line("M4 26l7-14q2-3 5 0M44 26l-5-14q-2-3-5 0M20 27q4-4 8 0", brass, 1.7),
      disc(12, 29, 8.5, glass),
      disc(36, 29, 8.5, glass),
      ring(12, 29, 8.5, brass, 2.0),
      ring(36, 29, 8.5, brass, 2.0),
      line("M32 23l4 6-2 3 5 4", "#fff", 0.9),
    ]
    :ink => [
      shape("M24 19C25 10 33 3 44 2c-3 8-9 14-18 15z", cream),
      line("M22 23L38 7", wood, 1.0),
      shape("M17 20h12v5c6 1 8 4 8 8v11H9V33c0-4 2-7 8-8z", glass),
      shape("M11 32h24v10H11z", "#2b2460"),
      line("M16 20h14", brass, 3.0),
    ]
    :clog => [
      shape("M3 21c7 5 14 1 22-5l4 5h15c2 7 1 13-1 17h-9v-3c-12 6-28 4-31-14z", "#e5b264"),
      shape("M27 19c5 1 11 1 17 2-4 4-13 5-17-2z", leather),
      line("M21 22q3 5 2 10M17 24q2 4 1 8", red, 1.4),
    ]
    :lantern => [
      ring(24, 6, 4.0, iron, 1.8),
      shape("M12 18l12-10 12 10z", iron),
      shape("M14 18h20v22H14z", "#f4c56a"),
      shape("M22 30h4v10h-4z", cream),
      line("M14 18v22M34 18v22M20 18v8M28 18v8M14 26h20", leather, 1.6),
      shape("M11 39h26v5H11z", iron),
    ]
    :handbell => [
      line("M24 5v12", leather, 5.0),
      disc(26, 42, 3.2, iron),
      shape("M7 40c7-6 5-24 17-24s10 18 17 24z", brass),
      line("M8 39h32M14 30h20", old_brass, 2.0),
      line("M18 26q1-5 4-6", cream, 1.4),
    ]
    :chapel_key => [
      ring(9, 13, 4.5, steel, 2.6),
      ring(15, 7, 4.5, steel, 2.6),
      line("M15 13l26 26", steel, 3.6),
      line("M17 20l5-5", brass, 2.6),
      shape("M31 31l-7 7 3 3 2-2 2 2-2 2 3 3 7-7z", steel),
    ]
  }
}
