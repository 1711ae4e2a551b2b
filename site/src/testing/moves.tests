import test_tabs { css }
import ../rules/season { Season }
import ./street_1

// The clicks make the move, on a page that shows this season.
pub data Move { season: Season, clicks: List<Text>, is_final: Bool = false }

// Each kind of move that the page can save.
pub fn every_move() -> List<Move> {
  (shed, one_pair) = (street_1.shed(), street_1.one_pair())
  (eggs, brood) = (street_1.eggs(), street_1.brood())
  [
    Move { season: Season(1), clicks: [css(".overlay")] },
    Move { season: Season(1), clicks: ["Scatter the rest"] },
    Move { season: Season(1), clicks: ["New street"], is_final: true },
    Move { season: street_1.scattered(), clicks: ["Put out the lamps"], is_final: true },
    Move { season: street_1.dawn(), clicks: ["Back to the shed"], is_final: true },
    Move { season: shed, clicks: ["Ash", "Brindle"] },
    Move { season: shed, clicks: ["New street", "Leave"], is_final: true },
    Move { season: shed, clicks: [css(".overlay"), "Chalk this spot"], is_final: true },
    Move { season: one_pair, clicks: ["Ash"] },
    Move { season: one_pair, clicks: ["Part Ash and Brindle"] },
    Move { season: one_pair, clicks: ["Lay 8 eggs"] },
    Move { season: eggs, clicks: ["Feed Ivy to clutch 1"] },
    Move { season: eggs, clicks: ["Give the rest clover"] },
    Move { season: brood, clicks: ["Take back a leaf from clutch 1"] },
    Move { season: brood, clicks: ["Keep egg 5 of clutch 1"] },
    Move { season: brood, clicks: ["Keep egg 1 of clutch 1"] },
    Move { season: brood, clicks: ["Take them to the street"] },
    Move { season: street_1.last_dawn(), clicks: ["End the season"], is_final: true },
    Move { season: street_1.ended(), clicks: ["Try another street"], is_final: true },
  ]
}
