// Works out what each block weighs, and what rests on it.
import ./masonry { Masonry }
import ./skyline { Skyline }
import ./survey { Survey, millimetres }
import ./weight { Weight }

// Each list has a weight for every block.
pub data Loading { stone: List<Weight>, fill: List<Weight> }

pub fn Loading.new(survey: Survey, masonry: Masonry, skyline: Skyline) -> Loading {
  block_count = masonry.block_count()
  Loading {
    stone: List.filled_by(block_count, block => {
      Weight.of_slab(masonry.corners(block), survey.width, survey.stone.unit_weight)
    }),
    fill: weigh_fill(survey, skyline, block_count),
  }
}

fn weigh_fill(survey: Survey, skyline: Skyline, block_count: Size) -> List<Weight> {
  var weights = List.filled(block_count, Weight {})
  fill = survey.fill else return weights
  for strip in skyline.strips {
    corners = strip.space_below(millimetres(fill.level))
    edit weight = weights[strip.block]
    weight = weight.plus(Weight.of_slab(corners, survey.width, fill.unit_weight))
  }

  weights
}
