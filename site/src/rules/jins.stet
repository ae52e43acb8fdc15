// A jins is a group of three to five neighboring notes. No jins has a tuning of its own here: the
// only way to get its cents is to say whose example you want.
import json { Json }

pub table Jins | label: Str | arabic: Str {
  rast         | "Rast"     | "راست"
  bayati       | "Bayati"   | "بياتي"
  hijaz        | "Hijaz"    | "حجاز"
  nahawand     | "Nahawand" | "نهاوند"
  sikah        | "Sikah"    | "سيكاه"
}

pub Jins is Json

// The first two were made up for the essay. The third takes the written signs at face value.
pub table Example | label: Str {
  oud             | "Our oud player"
  singer          | "Our singer"
  paper           | "On paper"
}

pub Example is Json

// Each note's distance above the first one of its jins, in cents.
pub table offsets(jins: Jins, example: Example) -> List<Int> {
  :rast     | :oud    => [0, 204, 342, 498, 702]
  :rast     | :singer => [0, 204, 362, 498, 702]
  :rast     | :paper  => [0, 200, 350, 500, 700]
  :bayati   | :oud    => [0, 132, 294, 498]
  :bayati   | :singer => [0, 156, 294, 498]
  :bayati   | :paper  => [0, 150, 300, 500]
  :hijaz    | :oud    => [0, 122, 382, 498]
  :hijaz    | :singer => [0, 112, 390, 498]
  :hijaz    | :paper  => [0, 100, 400, 500]
  :nahawand | :oud    => [0, 204, 282, 498, 702]
  :nahawand | :singer => [0, 204, 294, 498, 702]
  :nahawand | :paper  => [0, 200, 300, 500, 700]
  :sikah    | :oud    => [0, 156, 360]
  :sikah    | :singer => [0, 136, 340]
  :sikah    | :paper  => [0, 150, 350]
}
