// A bar for each strip, drawn directly under that strip in the main picture.
import ../rules/river { River }
import ../rules/strips { Strip }
import ./frame { mark_x }

const chart_height = 150.0
const label_room = 18.0
const narrowest_labeled = 34.0

pub type Tone = plain | upstream | warning

pub data Bar { strip: Strip, percent: F64, label: Text, tone: Tone }

data Scale { low: F64, high: F64 }

// The scale always has room for the guide line, and grows to fit the bars.
fn Scale.new(bars: [Bar], guide: F64) -> Scale {
  percents = bars.map(bar => bar.percent)
  Scale { low: min(percents.min() else 0.0, 0.0), high: max(percents.max() else 0.0, 1.15 * guide) }
}

fn Scale.y(self, percent: F64) -> F64 {
  label_room + (chart_height - 2.0 * label_room) * (@high - percent) / (@high - @low)
}

pub view Bars(river: River, bars: [Bar], guide_percent: Int, label: Str) {
  live scale = Scale(bars, F64(guide_percent))
  live near = mark_x(river, river.near_edge)
  live far = mark_x(river, river.far_edge)

  <svg class="bars" viewBox="0 0 {frame.width} {chart_height}" role="img" aria-label={label}>
    for level in [guide_percent, 0, -guide_percent] if F64(level) >= @scale.low {
      y = @scale.y(F64(level))
      <line class="level" class.guide={level != 0} x1={@near} x2={@far} y1={y} y2={y}/>
      if level > 0 {
        <text class="level-name" x={@near - 8.0} y={y + 4.0}>"{level}%"</text>
      }
    }
    for bar in bars key bar.strip.vertical.at { <Column river={river} bar={bar} scale={@scale}/> }
  </svg>
}

view Column(river: River, bar: Bar, scale: Scale) {
  live left = mark_x(river, bar.strip.from)
  live width = mark_x(river, bar.strip.to) - @left
  live top = scale.y(max(bar.percent, 0.0))
  live bottom = scale.y(min(bar.percent, 0.0))

  <g class="bar tone-{bar.tone.name}" data-at={bar.strip.vertical.at}>
    <rect x={@left} y={@top} width={@width} height={@bottom - @top}/>
    if @width >= narrowest_labeled and bar.percent != 0.0 {
      <text
        x={@left + @width / 2.0}
        y={if bar.percent < 0.0 { @bottom + 14.0 } else { @top - 5.0 }}
      >
        {bar.label}
      </text>
    }
  </g>
}
