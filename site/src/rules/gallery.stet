// Designs to start from.
import ./color { Color }
import ./curve { Curve, through }
import ./design { Copies, Design, Motif, Style }
import ./fan { Density }
import ./frame { Frame }
import ./geometry { clock_hand, nearest_point }

pub table Example | label: Str {
  whirl           | "Whirl"
  heart           | "Heart"
  eye             | "Eye"
  nautilus        | "Nautilus"
  star            | "Star"
  sails           | "Sails"
}

pub fn Example.design(self) -> Design {
  match self {
    :heart => heart()
    :eye => eye()
    :nautilus => nautilus()
    :star => star()
    :whirl => whirl()
    :sails => sails()
  }
}

pub fn is_own_work(design: Design) -> Bool {
  not design.motifs.is_empty() and Example.all.all(example => example.design() != design)
}

fn heart() -> Design {
  half = through([(0, -750), (480, -1330), (1220, -1330), (1620, -600), (1150, 520), (0, 1650)])
  Design {
    motifs: [Motif { curve: half, style: Style { color: :rose, density: 100, is_mirrored: true } }],
  }
}

fn eye() -> Design {
  lid = through([(-2500, 0), (0, -1150), (2500, 0)])
  Design {
    frame: Frame { shape: :oval },
    motifs: [motif(lid, :gold, density: 110, copies: 2), motif(ring(620.0), :sky, density: 50)],
  }
}

fn nautilus() -> Design {
  Design { motifs: [motif(spiral(0.0, 1.6, 2600.0, 300.0), :gold, density: 70)] }
}

fn star() -> Design {
  Design {
    motifs: [
      motif(through([(0, -2900), (640, -880), (2760, -900)]), :gold, density: 70, copies: 5),
      motif(through([(-1700, -2350), (0, -1750), (1700, -2350)]), :sky, density: 60, copies: 5),
    ],
  }
}

fn whirl() -> Design {
  colors: List<Color> = [:jade, :gold, :rose]
  Design {
    motifs: List.filled_by(
      3,
      i => motif(spiral(F64(i) / 3.0, 0.5, 2750.0, 650.0), colors[i], density: 100),
    ),
  }
}

fn sails() -> Design {
  Design {
    frame: Frame { shape: :square, nail_count: 336 },
    motifs: [
      motif(through([(200, -2700), (-500, 0), (-2400, 1300)]), :ivory, density: 120),
      motif(through([(400, -2700), (1000, 0), (2500, 1300)]), :coral, density: 120),
      motif(
        through([(-2700, 2400), (-1300, 1800), (0, 2100), (1300, 2400), (2700, 1800)]),
        :sky,
        density: 120,
      ),
    ],
  }
}

fn motif(curve: Curve, color: Color, density: Density = 80, copies: Copies = 1) -> Motif {
  Motif { curve, style: Style { color, density, copies } }
}

fn ring(radius: F64) -> Curve {
  handles = List.filled_by(6, i => nearest_point(clock_hand(F64(i) / 6.0) * radius))
  Curve { handles, is_closed: true }
}

// It winds clockwise, from `start` turns past the top, and closes in at a steady rate.
fn spiral(start: F64, turns: F64, outer: F64, inner: F64) -> Curve {
  spans = (turns * 6.0).ceil().to_int_clamped(2, 20)
  Curve {
    handles: List.filled_by(spans + 1, i => {
      along = F64(i) / F64(spans)
      nearest_point(clock_hand(start + along * turns) * (outer * (inner / outer).pow(along)))
    }),
  }
}
