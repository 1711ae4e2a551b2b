import ../paint/color { rgb }
import ../paint/picture { Picture }
import ./hunt
import ./layout { Point }
import ./roost { Perch }
import ./samples { plain_moths }

fn sighting_at(x: Int) -> Sighting {
  Sighting { pose: Pose { x, y: 50, hour: 0 }, outline: 9, contrast: 8, texture: 7 }
}

test "each moth and each visit gets the verdict that it earned" {
  perches = List.filled_by(3, at => Perch {
    moth: plain_moths(3)[at],
    spot: Point { x: 50 + at * 100, y: 50 },
  })

  var dawn = Dawn(perches)
  expect not dawn.peck(sighting_at(100)) and dawn.peck(sighting_at(252))
  dawn.pass_over(sighting_at(49))
  dawn.pass_over(sighting_at(200))
  expect List.filled_by(5, at => of_visit(dawn, at)?.verdict)
    == [Verdict.false_alarm, :chased("Moth 2"), :doubted("Moth 0"), :doubted(none), none]

  retina = Retina(hunt.scene_of(Picture.painted(300, 100, (_, _) => rgb(0.0, 0.0, 0.0)), perches))
  expect of_moth(dawn, retina, none, 0)?.visit == 2
    and of_moth(dawn, retina, none, 2)?.sighting == sighting_at(252)
  unseen = of_moth(dawn, retina, none, 1) else panic("there's a second moth")
  expect unseen.verdict == :overlooked("Moth 1") and unseen.sighting.suspicion() > 60
}
