import ./takes { shoot_presses }

test "the viewer's stake and sentry are named among the culprits, in order" {
  (keys, index, words) = each(
    ("17", 0, "a sneeze, a goat, your stake, a bench and two aldermen"),
    ("17b", 0, "a sneeze, a goat, your stake, your sentry, a bench and two aldermen"),
    ("177", 0, "a sneeze, a goat, a bench and two aldermen"),
    ("17b7", 0, "a sneeze, a goat, your sentry, a bench and two aldermen"),
    ("17b7b", 0, "a sneeze, a goat, a bench and two aldermen"),
    ("12347t", 1, "a flying hat, a goat, a ladder and a loose plank"),
    ("12347t", 2, "a flying paint pot, your sentry, a peg and a bent palm"),
  )

  gags = shoot_presses(keys).gags
  expect culprits(gags[index], gags.get(index - 1)) == words
}
