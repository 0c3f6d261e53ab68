// The windows that there are to make.
import ./curve { Curve, from }
import ./glass { Glass }
import ./pattern { Design, Spot }

// A deep hollow is a U, with a radius of 20 mm and a depth of 32. A wider or a shallower one could
// be had in one break, and a tighter one would take very thin bites.
pub fn all() -> List<Design> { [tulip(), sunrise(), moon()] }

fn spot(x: F32, y: F32, glass: Glass) -> Spot { Spot { x, y, glass } }

fn with_mirrors(leads: [Curve]) -> List<Curve> { leads.flat_map(lead => [lead, lead.mirrored()]) }

fn tulip() -> Design {
  flower = [
    from(-180, 170).to(180, 170, turn: 40),
    from(-128, -188).to(-70, -112).to(0, 30, turn: -105).to(70, -112, turn: -105).to(128, -188),
    from(0, 30).to(0, 140),
    from(-70, -112).to(28, 23, turn: 55),
    from(70, -112).to(-5, -54, turn: -30),
    from(-44, -94).to(0, -160, turn: 40).to(44, -97, turn: 40),
    from(-44, -236).to(44, -236, turn: -150),
    from(0, -160).to(0, -201),
  ]
  sides = with_mirrors([
    from(-180, -8).to(-140, 22).to(0, 138, turn: 60),
    from(-140, 22).to(-40, 141, turn: -55),
    from(-180, -74).to(-78, -68, turn: 30),
    from(-58, -2).to(-92, 38),
    from(-180, 81.5).to(-164.5, 84.3).to(-164.5, 123.7, turn: 160).to(-180, 126.5),
    from(-102, 103).to(-116, 152, turn: -15),
    from(-60, 140).to(-70, 221, turn: 20),
  ])
  spots = [
    spot(-40, -30, :ruby), spot(-150, 60, :violet), spot(0, -220, :amber), spot(120, -30, :sky),
    spot(-70, 80, :emerald), spot(50, -50, :flame), spot(-120, -120, :cobalt), spot(0, 180, :amber),
    spot(30, 60, :cobalt), spot(0, -110, :amber), spot(70, 80, :lime), spot(-60, -180, :sky),
    spot(120, 190, :flame), spot(-170, 104, :ruby), spot(-120, -30, :sky), spot(150, 60, :violet),
    spot(120, -120, :cobalt), spot(-90, 132, :opal), spot(-120, 190, :flame), spot(60, -180, :sky),
    spot(-30, 60, :cobalt), spot(90, 132, :opal), spot(170, 104, :ruby),
  ]
  Design { title: "Tulip", leads: flower + sides, spots }
}

fn sunrise() -> Design {
  sky = [
    from(-180, 20).to(180, 20),
    from(-34, 20).to(34, 20, turn: 170),
    from(-138, 20).to(138, 20, turn: 180),
    from(-180, 20).to(-60, 20, turn: -150),
    from(-60, 20).to(60, 20, turn: -150),
    from(60, 20).to(180, 20, turn: -150),
  ]
  rays = with_mirrors([
    from(-26, 1).to(-112, -61),
    from(-10, -10).to(-43, -111),
    from(-125, -39).to(-180, -70, turn: -20),
    from(-81, -92).to(-132, -183, turn: -25),
    from(-30, -115).to(-48, -234, turn: -15),
  ])
  waves = with_mirrors([
    from(-120, 66).to(0, 66, turn: -150),
    from(-180, 112).to(-120, 66, turn: -75),
    from(-180, 112).to(-60, 112, turn: -150),
    from(-60, 112).to(60, 112, turn: -150),
    from(-120, 158).to(-120, 220),
    from(0, 158).to(0, 220),
  ])
  spots = [
    spot(0, -70, :flame), spot(0, 5, :ruby), spot(0, 45, :amber), spot(-60, -50, :amber),
    spot(-60, 85, :sky), spot(0, -180, :amber), spot(100, -10, :flame), spot(120, 45, :cobalt),
    spot(0, 130, :emerald), spot(-80, -160, :opal), spot(60, -50, :amber), spot(-60, 190, :cobalt),
    spot(140, -110, :violet), spot(-100, -10, :flame), spot(-120, 45, :cobalt), spot(60, 85, :sky),
    spot(80, -160, :opal), spot(-120, 130, :emerald), spot(165, 80, :lime), spot(-160, -20, :ruby),
    spot(60, 190, :cobalt), spot(-140, -110, :violet), spot(120, 130, :emerald),
    spot(-165, 80, :lime), spot(160, -20, :ruby), spot(-150, 190, :violet), spot(150, 190, :violet),
  ]
  Design { title: "Sunrise", leads: sky + rays + waves, spots }
}

fn moon() -> Design {
  land = [
    from(-180, 130).to(180, 130),
    from(-180, 60).to(50, 130, turn: 55),
    from(-24, 78).to(180, 50, turn: 50),
    from(-96, 52).to(-116, 130, turn: -25),
    from(80, 40).to(104, 130, turn: 25),
    from(-24, 130).to(-62, 220, turn: -25),
    from(24, 130).to(62, 220, turn: 25),
    from(-86.5, 130).to(-83.7, 114.5).to(-44.3, 114.5, turn: 160).to(-41.5, 130),
  ]
  crescent = [
    from(112, -201).to(20, -175).to(20, -65, turn: -227).to(180, -70, turn: -25),
    from(20, -175).to(20, -65, turn: -133),
    from(20, -175).to(20, -65, turn: 133),
    from(-18, -178).to(-30, -238, turn: 20),
    from(-63, -128).to(-156, -151, turn: -25),
  ]
  cloud = [
    from(-180, -10)
      .to(-116, -20, turn: 85)
      .to(-48, -24, turn: 90)
      .to(4, 4, turn: 78)
      .to(180, -12, turn: -20),
    from(-180, 22).to(4, 4, turn: -25),
    from(-116, -20).to(-110, 30),
    from(-48, -24).to(-58, 22),
    from(-116, -20).to(-126, -148, turn: 20),
    from(-48, -24).to(-28, -66, turn: -20),
    from(80, 41).to(82, -58, turn: 25),
    from(-24, 78).to(-22, 13),
    from(55, -122).to(172, -116, turn: 25),
  ]
  spots = [
    spot(-30, -120, :opal), spot(20, -120, :cobalt), spot(-90, 5, :opal), spot(-80, -80, :violet),
    spot(-20, 100, :emerald), spot(0, 180, :amber), spot(110, -160, :cobalt),
    spot(20, -200, :violet), spot(50, 80, :lime), spot(-110, 180, :cobalt), spot(-150, 0, :sky),
    spot(20, -40, :violet), spot(-80, -180, :cobalt), spot(60, 25, :flame),
    spot(140, 90, :emerald), spot(-25, -10, :sky), spot(130, -30, :ruby),
    spot(-150, -80, :violet), spot(-140, 90, :lime), spot(-100, 40, :flame),
    spot(110, 180, :cobalt),
    spot(130, 20, :amber), spot(150, -90, :violet), spot(-64, 120, :amber),
  ]
  Design { title: "Moonrise", leads: land[..] + crescent + cloud, spots }
}
