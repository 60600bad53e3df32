// The six towns, from the easiest to the hardest.
import ./outing { Outing }
import ./point { Point }
import ./road { Road }
import ./tally { Vote }
import ./town { Party, Town }

// `letters` has an R for each ruby voter and an A for each amber one, from the front to the back.
fn party(letters: Str, outing: Outing) -> Party {
  Party {
    votes: letters.bytes.map(letter => if letter == 'R' { Vote.ruby } else { Vote.amber }),
    outing,
  }
}

pub const little_pewter = Town {
  name: "Little Pewter",
  story: "One band, and half of ruby behind it. They won't be where they started.",
  panes: 3,
  seconds: 35,
  parties: [
    party("RRRRRRRR", :band(Road([
      Point(-58, -62), Point(-14, -48), Point(-4, 8), Point(42, 18), Point(70, 48),
    ]))),
    party("AARAARAR", :gossip(Point(-60, 2))),
    party("AARAAARA", :gossip(Point(44, -50))),
    party("RRR", :gossip(Point(-22, 66))),
  ],
}

pub const conga_cross = Town {
  name: "Conga Cross",
  story: "Two conga lines swap ends of town. A line can be cut anywhere along its length.",
  panes: 3,
  seconds: 35,
  parties: [
    party("RRRRRRRRRRR", :conga(Road([
      Point(-78, -30), Point(-40, -74), Point(-10, -20), Point(10, 30), Point(40, 74),
      Point(78, 30),
    ]))),
    party("AAAAAAA", :conga(Road([
      Point(80, -22), Point(46, -6), Point(0, 2), Point(-40, 14), Point(-56, 62),
    ]))),
    party("RARRARA", :gossip(Point(32, -58))),
    party("RRARRR", :gossip(Point(-8, 68))),
    party("AARAA", :gossip(Point(-54, -16))),
  ],
}

pub const bunbury = Town {
  name: "Bunbury",
  story: "Everyone is queuing for cake. Two in three are served by the bell, and take it to a lawn.",
  panes: 4,
  seconds: 45,
  parties: [
    party("AAAAAAAARRRR", :cakes(Point(14, -70), Point(-60, -48), Point(60, -30))),
    party("RRRRRRRRAAAA", :cakes(Point(-14, 70), Point(60, 48), Point(-60, 30))),
    party("RRRRRRRR", :band(Road([
      Point(84, 16), Point(40, 20), Point(20, -30), Point(-30, -26), Point(-84, -10),
    ]))),
    party("ARARAR", :gossip(Point(-8, 10))),
    party("RARARA", :coats(Point(-36, -74), Point(34, 26))),
  ],
}

pub const coldharbour = Town {
  name: "Coldharbour",
  story: "The wind gets up at noon, and most of the town goes home for a coat.",
  panes: 5,
  seconds: 55,
  parties: [
    party("RRRRRRRRR", :coats(Point(-22, -16), Point(60, 38))),
    party("AAAAAAA", :coats(Point(22, -18), Point(-62, 32))),
    party("RRARRRAR", :coats(Point(0, 22), Point(-4, -70))),
    party("AARAAR", :coats(Point(-28, 62), Point(62, -34))),
    party("RARRARR", :gossip(Point(-60, -36))),
    party("RRARRA", :gossip(Point(12, 72))),
    party("AAAAAARRRRRR", :conga(Road([
      Point(30, -80), Point(40, -40), Point(84, 0), Point(40, 10), Point(0, -24), Point(-30, 4),
      Point(-8, 38),
    ]))),
  ],
}

pub const whirligig = Town {
  name: "Whirligig",
  story: "Each carousel turns two and a half times, so its riders end up opposite where they got on.",
  panes: 5,
  seconds: 55,
  parties: [
    party("RRRRRRRRRAAAAAAA", :carousel(Point(-34, -26), 32.0)),
    party("AAAAAARRRRRR", :carousel(Point(44, 36), 24.0)),
    party("RRRRRRRRRR", :band(Road([
      Point(-80, 30), Point(-30, 36), Point(10, 6), Point(22, -40), Point(60, -62),
    ]))),
    party("AAARRRRR", :conga(Road([
      Point(60, -60), Point(86, -10), Point(80, 44), Point(44, 76), Point(-16, 82),
    ]))),
    party("RRARRARRA", :coats(Point(-2, 58), Point(68, -16))),
    party("ARAARARAAR", :coats(Point(4, -74), Point(-50, 52))),
  ],
}

pub const great_tracery = Town {
  name: "Great Tracery",
  story: "The grand carnival: two bands, a conga, cakes, coats and a carousel, all at once.",
  panes: 7,
  seconds: 75,
  parties: [
    party("RRRRRRAAAAAA", :carousel(Point(0, 0), 19.0)),
    party("RRRRRRRRRRRR", :band(Road([
      Point(-84, -14), Point(-40, -20), Point(-16, -44), Point(24, -42), Point(66, -56),
    ]))),
    party("AAAAAAAARR", :band(Road([
      Point(84, 14), Point(40, 20), Point(16, 44), Point(-24, 42), Point(-66, 56),
    ]))),
    party("RRRRRAAAAARR", :conga(Road([
      Point(44, -76), Point(0, -88), Point(-50, -72), Point(-80, -34), Point(-84, 20),
    ]))),
    party("AARAAARARRRR", :cakes(Point(48, 66), Point(-30, 82), Point(70, 30))),
    party("RRARRRRAR", :coats(Point(-52, 16), Point(66, -16))),
    party("ARAARARAR", :coats(Point(48, -12), Point(-10, -66))),
    party("RRARRARA", :coats(Point(-44, -46), Point(-48, 6))),
  ],
}
