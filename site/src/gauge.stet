// A bar that shows a kind's unexpired stock against its reserve.
import messages
import ../../src/kinds { KindStock }
import ./words { amount }

table Say   | text: Literal? {
  reserve   | `Kept in reserve`
  missing   | `Missing from the reserve`
  set_aside | `Set aside for orders`
  surplus   | `Left over`
}

Say is translated

data Segment { key name: Literal, label: Text, count: Int }

// Together these come to the unexpired stock, or to the reserve if that's more.
fn segments(stock: KindStock) -> List<Segment> {
  (levels, minimum) = (stock.levels, stock.settings.minimum)
  held = min(levels.unexpired, minimum)
  [
    Segment { name: "reserve", label: say(:reserve), count: held },
    Segment { name: "missing", label: say(:missing), count: levels.shortfall },
    Segment { name: "set-aside", label: say(:set_aside), count: levels.released },
    Segment {
      name: "surplus",
      label: say(:surplus),
      count: levels.unexpired - held - levels.released,
    },
  ].filter(segment => segment.count > 0)
}

pub view Gauge(stock: KindStock) {
  live parts = segments(stock)

  <div class="gauge">
    // The legend says all that the bar shows.
    <div class="gauge-bar" aria-hidden="true">
      for part in @parts {
        <span class="gauge-{part.name}" style.flex-grow="{part.count}"></span>
      }
    </div>
    <dl>
      for part in @parts {
        <div>
          <dt><span class="gauge-{part.name}"></span>{part.label}</dt>
          <dd>{amount(part.count, stock.settings.product.unit)}</dd>
        </div>
      }
    </dl>
  </div>
}
