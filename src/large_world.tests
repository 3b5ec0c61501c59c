// Long lists, for tests of how much work a check takes. They're made of bands of similar rules,
// such as one for each host or for each port, since that's how a real list gets long.
import tasks
import ./span { Span }
import ./traffic { Traffic }

// Runs a check within a second of CPU time, since every other writer waits for it. A test counts
// that in steps, so it's the same on any machine.
pub fn quickly<R: Copy + Owned>(check: concurrent fn() -> R) -> R {
  tasks.isolated(limits: tasks.Limits { cpu: :total(1s) }, f: check)
}

const width = 4_800
const full = Span { first: 0, last: width - 1 }

pub const all_traffic = Traffic {
  family: :ipv4,
  sources: full,
  destinations: full,
  protocols: Span { first: 6, last: 6 },
  ports: full,
}

// 0 is the source, 1 the destination and 2 the port.
pub type Direction = Int where 0 <= it <= 2

pub table Count | rules: Int {
  many          | 300
  fewer         | 100
}

// What a band's rules match on another axis than their own. `diagonal` is the same as on their own.
pub type Reach = whole | whole_again | low_half | high_half | diagonal

// Rules that lie side by side along one axis.
pub data Band { count: Count, reaches: [Reach; 2] }

// Each rule stops `gap` short of the next.
pub fn Band.along(self, direction: Direction, gap: Int) -> List<Traffic> {
  step = width / @count.rules
  List.filled_by(@count.rules, n => {
    own = Span { first: n * step, last: (n + 1) * step - 1 - gap }
    var spans = [own; 3]
    for at, reach in @reaches {
      spans[(direction + 1 + at) % 3] = match reach {
        :whole | :whole_again => full
        :low_half => Span { ..full, last: width / 2 - 1 }
        :high_half => Span { ..full, first: width / 2 }
        :diagonal => own
      }
    }

    Traffic { ..all_traffic, sources: spans[0], destinations: spans[1], ports: spans[2] }
  })
}

// These have no shadow, but a long search is needed to show that of each of their last 2,400 rules.
pub type HardList = pairs | nested | nested_without_first

fn box(sources: (Int, Int), destinations: (Int, Int), ports: (Int, Int) = (0, 65_535)) -> Traffic {
  spans = [sources, destinations, ports].map(((first, last)) => Span { first, last })
  Traffic { ..all_traffic, sources: spans[0], destinations: spans[1], ports: spans[2] }
}

pub fn HardList.traffics(self) -> List<Traffic> {
  match self {
    :pairs => List.filled_by(2_500, n => box((n / 50, n / 50), (n % 50, n % 50)))
      + List.filled_by(2_400, n => box((0, 63), (0, 63), (n + 1, n + 1)))
    :nested => [box((0, 499), (0, 499), (1, 2_400))] + HardList.nested_without_first.traffics()
    :nested_without_first => List.filled_by(500, n => box((0, n), (0, 499 - n)))
      + List.filled_by(499, n => box((n + 1, 499), (499 - n, 499)))
      + List.filled_by(2_400, n => box((0, 499), (0, 500), (n + 1, n + 1)))
  }
}
