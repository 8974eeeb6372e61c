// What a valid description is read as. Those that are refused are in mistakes.tests.
import random
import ./writer { line_ends }

const payments = """
  # The app opens on a splash screen.
  start Splash

  screen Home 12 MB
    tap Send money -> push Amount  # A label may have spaces.
    on paid -> home

  screen Amount 800KB
    tap Pay->return paid
    tap Back -> return

  screen Splash 2.5 MB
    tap Continue -> replace Home
  """

test "a description gives screens, taps and handlers" {
  expect parse(payments) == App {
    screens: [
      Screen {
        name: "Home",
        cost: 12_000,
        taps: Map.of_pairs([("Send money", :push(1))]),
        handlers: Map.of_pairs([("paid", :home)]),
      },
      Screen {
        name: "Amount",
        cost: 800,
        taps: Map.of_pairs([("Pay", :return_with("paid")), ("Back", :return_with(""))]),
      },
      Screen { name: "Splash", cost: 2500, taps: Map.of_pairs([("Continue", :replace(0))]) },
    ],
    start: 2,
    home: 0,
  }
}

test "the app starts at home, which is the first screen unless it's named" {
  screens = "screen A 1 MB\nscreen B 1 MB\n"
  expect parse(screens) is App { start: 0, home: 0, .. }
  expect parse("{screens}home B") is App { start: 1, home: 1, .. }
  expect parse("{screens}home B\nstart A") is App { start: 0, home: 1, .. }
}

test "tabs, other line ends and a byte-order mark change nothing" {
  expect parse("\u{feff}" + payments.replace("\n", each("\r\n", "\r"))) == parse(payments)
  expect parse("screen\tA\t1\tMB\n\ttap\tx\t->\tpush\tA") == parse("screen A 1 MB\ntap x -> push A")
}

test "`back to` takes a screen, and may take a result" {
  app = parse("screen A 1 MB\ntap x -> back to with\non y -> back to A with z\nscreen with 1 MB")
  expect app.screens[0].taps["x"] == :back_to(1, "")
  expect app.screens[0].handlers["y"] == :back_to(0, "z")
}

test "a damaged description is refused, or names only screens that exist" (at: u16, byte: u8?) {
  var bytes = copy payments.bytes
  index = Int(at) % bytes.size
  if byte is some(new) { bytes[index] = new } else { bytes.truncate(index) }
  app = parse(bytes.utf8_lossy()) catch _ { return }

  expect app.start < app.screens.size and app.home < app.screens.size
  for screen in app.screens {
    for action in screen.taps.values() + screen.handlers.values() {
      if action is :push(target) | :replace(target) | :back_to(target, _) {
        expect target < app.screens.size
      }
    }
  }
}

fn check_reads_back(seed: Int) {
  var rng = random.new(seed)
  written = writer.awkward_app(edit rng)
  var text: Text = if rng.chance(0.2) { "\u{feff}" } else { "" }
  for index, line in writer.decorate(edit rng, writer.statements(edit rng, written)) {
    if index > 0 { text.add(line_ends[rng.below(line_ends.size)]) }
    text.add(line)
  }

  if rng.chance(0.5) { text.add("\n") }
  expect parse(text) == written
}

test "an app reads back as it was written, however it's laid out" {
  for seed in 0..1000 { check_reads_back(seed) }
}

test "an app reads back for any seed" (seed: u32) { check_reads_back(seed) }
