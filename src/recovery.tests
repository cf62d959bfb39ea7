// Examples of whole runs in which a worker or the network fails.
import ./broadcasts { news, outcome }

test "a second worker covers for any fault of the first" {
  fault = each("crash a", "cut a", "slow a speed 5%", "lag a by 5s")
  expect outcome("{news}worker a\nworker b\n{fault} from 4.2s") == ["##########"]
}

test "an outage of the only worker costs just the pieces that it couldn't make up" {
  expect outcome("{news}worker a\n{each("crash", "cut")} a from 5s until 11s") == ["##XX######"]
}

test "a cut worker delivers what it finished meanwhile, but a crashed one has lost it" {
  expect outcome("{news}worker a\ncut a from 2.2s until 4.6s") == ["##########"]
  expect outcome("{news}worker a\ncrash a from 2.2s until 4.6s") == ["X#########"]
}

test "a worker whose reports lag is still used if they can be in time" {
  expect outcome("{news}worker a slots 2\nlag a by 1.5s from 0s") == ["##########"]
}

test "a lag that leaves some pieces a slim chance costs three at most" {
  sequences = outcome("""
    broadcast length 1m
    channel news deadline 3s piece 1s
    quality 360p cost 400ms
    channel kids priority 2 deadline 3s
    quality 360p cost 600ms..1.1s
    worker oslo
    worker bergen slots 2
    lag bergen by {each("2s", "2.2s", "2.4s")} from 10s
    """)
  expect sequences.join("").count("X") <= 3
}

test "lost and repeated messages are made up for" {
  expect outcome("{news}worker a\nnetwork delay 0s..200ms loss 10% repeat 50%") == ["##########"]
}

test "duplicates hide a crash even when the deadline is too near to notice it" {
  tight = news.replace("deadline 3s", "deadline 900ms")
  expect outcome("{tight}worker a\nworker b\ncrash a from {3900 + 100 * each(0..8)}ms")
    == ["##########"]
}

// A second try would fit on `fast`, but not on `usual`, which is all that the crash leaves.
test "a basic piece is duplicated if only its own worker would have time for a second try" {
  heavy = news.replace("cost 500ms", "cost 2.4s")
  expect outcome("{heavy}worker fast speed 200%\nworker usual slots 4\ncrash fast from 4.5s")
    == ["##########"]
}

// Only `fast` would have time for a second try of piece #4, and it has never been heard from.
test "a silent worker isn't counted on for a second try" {
  sequences = outcome("""
    broadcast length 20s steady 2s
    network delay 20ms
    channel nyheter deadline 3s
    quality low cost 1.6s
    worker a
    worker b
    worker fast speed 400%
    crash fast from 0s
    crash a from 11.5s until 15s
    """)
  expect sequences == ["##########"]
}
