import ../story/cast { Cause }
import ../story/gag { Help }
import ../story/projector { Projector }
import ../story/reel { Reel }
import ../story/takes { helped_accidents, press, shoot_presses }
import ./audience {
  Body, Thing, debris_for, follow, nearest, only, runner_of, sentries_in, sighting_of, spot,
  stage_at, touching, trigger_at,
}
import ./limelight
import ./stage

fn guarded(has_stake: Bool) -> Help { Help { has_stake, has_sentry: true } }

fn sentry_of(reel: Reel, gag: Gag, time: Int) -> Body {
  post = rigs.site_of(gag.rig).sentry
  sentries_in(stage_at(reel, time))
      .min_by(one => ((one.middle - post).length() * 1e3).to_int_clamped())
    else panic("there's no sentry")
}

fn attacker_of(reel: Reel, gag: Gag) -> Thing {
  if gag.help.has_stake {
    :stake
  } else if gag.cause.runner is none {
    debris_for(reel, gag)
  } else if gag.cause.runner == :goat {
    :goat_head
  } else {
    runner_of(gag)
  }
}

test "a sentry is at his trigger within a quarter of a second, and stays" {
  (key, rig) = each(("b", Rig.bench), ("h", Rig.shed), ("t", Rig.palm), ("n", Rig.cannon))
  reel = shoot_presses(key)
  expect spot(stage_at(reel, 600), :sentry) == []
  for time in [850, 100_000] {
    seen = only(reel, :sentry, time)
    expect seen.middle.y > 0.9 and (seen.middle - rigs.site_of(rig).trigger).xz().length() < 2
  }
}

test "a sentry who's called off drops through a trapdoor within half a second, and can come back" {
  key = each("b", "h", "t", "n")
  var reel = shoot_presses(key + key)
  (standing, dropping) = (only(reel, :sentry, 1200), only(reel, :sentry, 1500))
  expect dropping.middle.y < standing.middle.y / 2
  expect (dropping.middle - standing.middle).xz().length() < 0.1
  holes = [1200, 1500].map(
    time => stage_at(reel, time).ground.count(
      piece => piece.marks[0] is :face(_, tone)
        and tone == black
        and (sighting_of(piece).middle - standing.middle).xz().length() < 0.1
    )
  )
  expect holes == [0, 1]
  for time in [1700, 100_000] {
    expect stage_at(reel, time) == stage_at(shoot_presses(""), time)
  }

  press(edit reel, 1700, key[0])
  expect only(reel, :sentry, 1950).middle.y > 0.9
}

// The rigs that are seen to have a sentry.
fn guarded_at(film: Projector, time: Int) -> List<Rig> {
  seen = spot(stage.scene_of(film.frame(time)), :sentry)
  Rig.all.filter(rig => seen.any(one => one.distance_to(rigs.site_of(rig).sentry) < 1.5))
}

test "a sentry who's called off is still in the frames that were shot, and leaves at their end" {
  var film = Projector()
  film.wind_to(600)
  film.flatten(:mayor)
  for (time, rig) in [(1200, Rig.bench), (1800, Rig.cannon), (5000, Rig.bench)] {
    film.wind_to(time)
    _ = film.ask_for(:sentry(rig))
  }

  for time in [15_000, 4000] { film.wind_to(time) }
  expect film.ask_for(:sentry(:cannon)) == :called_off and film.time == 15_000
  expect guarded_at(film, 4000) == [:bench, :cannon]
  for time in [6000, 15_000] { expect guarded_at(film, time) == [:cannon] }
  expect guarded_at(film, 15_500) == []
}

test "the helped accidents have a sentry for every cause at every rig" {
  gags = helped_accidents(false, guarded(true)).gags + helped_accidents(true, guarded(true)).gags
  pairs = Set.of(gags.filter(gag => gag.help.has_sentry).map(gag => (gag.cause, gag.rig)))
  expect pairs.size == Cause.all.size * Rig.all.size
}

test "a runner, a stake or debris comes up against the sentry, and never gets to the trigger" {
  set_time_limit(300s)
  reel = helped_accidents(each(false, true), guarded(each(false, true)))
  for gag in reel.gags {
    (thing, met) = (attacker_of(reel, gag), gag.struck() - 1000)
    (sentry, trigger) = (sentry_of(reel, gag, met), trigger_at(reel, gag, 0))
    var seen = nearest(stage_at(reel, met), thing, sentry.middle)
    expect sentry.gap_to(seen) < touching

    // It has come all the way, and then it goes back.
    source = follow(reel, thing, seen, met, met - 1400)
    expect source.distance_to(sentry.middle) > 1.5
    for time in met..met + 500 by 100 {
      expect seen.gap_to(trigger) > 0.4
      expect seen.distance_to(trigger.middle) > (sentry.middle - trigger.middle).length() - 0.2
      seen = follow(reel, thing, seen, time, time + 100)
    }
  }
}

test "a sentry leaps for joy, falls on the trigger in the limelight, picks himself up and leaves" {
  set_time_limit(300s)
  reel = helped_accidents(each(false, true), guarded(false))
  for gag in reel.gags[..8] {
    (met, trigger) = (gag.struck() - 1000, trigger_at(reel, gag, 0))
    standing = nearest(stage_at(reel, met), :sentry, trigger.middle)
    expect sentry_of(reel, gag, met + 240).middle.y > standing.middle.y + 0.3
    expect sentry_of(reel, gag, met + 240).gap_to(trigger) > 0.1

    var seen = standing
    for time in met..gag.struck() by 100 {
      seen = follow(reel, :sentry, seen, time, time + 100)
      light = limelight.limelight_in(reel.frame(time + 100)) else panic("it's off")
      expect seen.distance_to(light.center) < 1.5
    }

    expect seen.middle.y < 0.6 and sentry_of(reel, gag, gag.struck()).gap_to(trigger) < touching
    expect trigger_at(reel, gag, gag.struck()).shift_from(trigger) < 1e-6
    expect trigger_at(reel, gag, gag.struck() + 300).shift_from(trigger) > 0.05

    leaving = follow(reel, :sentry, seen, gag.struck(), gag.struck() + 3000)
    expect leaving.middle.y > 0.9 and leaving.distance_to(standing.middle) > 1
    expect spot(stage_at(reel, gag.cleared() - 1000), :sentry)
      .all(other => other.distance_to(leaving.middle) > 1)
  }
}
