// A chart of each letter's firmness, as stairs that should climb gently.
import ../desk
import ../reading/firmness { Band, Firmness, band_of }

// The drawing's measurements, in its own units. The bands' names are to the left of the stairs.
const width = 280
const left = 58
const top = 10
const height = 150

data Stair { key label: Text, firmness: Firmness, is_draft: Bool = false }

fn y_of(firmness: Int) -> Int { top + (100 - firmness) * height / 100 }

fn x_of(index: Int, count: Int) -> Int { left + index * (width - left) / count }

fn find_stairs() -> List<Stair> {
  var stairs = List<Stair>()
  for index, letter in desk.earlier {
    if letter.firmness() is some(firmness) {
      stairs.push(Stair { label: "No. {index + 1}", firmness })
    }
  }

  if desk.letter.firmness() is some(firmness) {
    stairs.push(Stair { label: "Draft", firmness, is_draft: true })
  }

  stairs
}

pub view Staircase() {
  live stairs = find_stairs()
  live summary = @stairs.map(stair => "{stair.label}: {stair.firmness}").join(", ")

  <svg
    class="staircase"
    viewBox="0 0 {width} {top + height + 18}"
    role="img"
    aria-label="Firmness of each letter. {@summary}"
  >
    for index, band in Band.all key index {
      ceiling = y_of(Band.all.get(index + 1)?.from else 100)
      floor = y_of(band.from)
      <g class="band" data-band={band.name}>
        <rect x="0" y={ceiling} width={width} height={floor - ceiling - 1} rx="3"/>
        <text x="5" y={(ceiling + floor) / 2 + 3}>{band.label}</text>
      </g>
    }
    for index, stair in @stairs {
      (start, end) = (x_of(index, @stairs.size), x_of(index + 1, @stairs.size))
      (middle, y) = ((start + end) / 2, y_of(stair.firmness))
      <g class="stair" class.draft={stair.is_draft} data-band={band_of(stair.firmness).name}>
        <path d="M{start} {y_of(@stairs[max(0, index - 1)].firmness)}V{y}H{end}"/>
        <circle cx={middle} cy={y} r="11"/>
        <text class="value" x={middle} y={y + 4}>"{stair.firmness}"</text>
        <text class="name" x={middle} y={top + height + 14}>{stair.label}</text>
      </g>
    }
  </svg>
}
