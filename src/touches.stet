// Applies the rules for ties wherever a curve touches a closed one.
//
// A cubic's segments stray from it, so a curve that only touches it can cross them, and be the
// nearest to a pixel on the far side. That pixel keeps its pin, but takes the colour of the curve
// that would have won an exact tie.
import ./outlines { Outlines, Place, Spot }
import ./pins { Pin }
import ./polyline { subpixels }
import ./sightings { Direction, Face, Sighting }

// Curves touch where their segments are within this many subpixels. It has to be more than
// polyline.tolerance and some rounding. With that tolerance added for both curves, it has to be
// less than a quarter of a pixel.
const margin = 24

pub fn settle(edit row: [Pin], y: Int, outlines: Outlines) {
  // No pixel gains or loses a pin.
  claim every i in 0..row.size { row[i].x == (old row)[i].x }

  for edit pin in row { pin = settled(pin, y, outlines) }
}

pub fn settled(pin: Pin, y: Int, outlines: Outlines) -> Pin {
  claim result.x == pin.x

  face = overrule(pin.x, y, pin.face().sighting, outlines) else return pin
  Pin.of(pin.x, y, face, is_closed: true)
}

// The face of a closed curve that colours a pixel in place of its nearest crossing, or none if that
// crossing stands.
pub fn overrule(x: Int, y: Int, nearest: Sighting, outlines: Outlines) -> Face? {
  centre = Place.of_pixel(x, y)
  if nearest.distance < step_back and out_of_sliver(x, y, outlines) is some((largest, viewpoint)) {
    won = winner(Spot.of(largest, centre), viewpoint, outlines)
    return Face {
      sighting: Sighting { ..largest, curve: won.curve, along: won.along },
      is_first_side: outlines.encloses(won.curve, viewpoint),
    }
  }

  won = winner(Spot.of(nearest, centre), centre, outlines)
  if won.curve == nearest.curve { return none }
  out_of_reach = Sighting { ..nearest, curve: won.curve, distance: subpixels, along: won.along }
  Face {
    sighting: outlines.beside(won.curve, x, y) else out_of_reach,
    is_first_side: outlines.encloses(won.curve, centre),
  }
}

// Of the curves that touch at a spot, the one that wins a tie for a pixel at `viewpoint`.
fn winner(spot: Spot, viewpoint: Place, outlines: Outlines) -> Spot {
  // The winner may itself touch a third curve from beyond, which is just too far from the spot.
  var best = spot
  while challenger(best, viewpoint, outlines) is some(better) { best = better }
  best
}

fn challenger(spot: Spot, viewpoint: Place, outlines: Outlines) -> Spot? {
  rivals = outlines.near(spot.place, margin, except: spot.curve)
  if rivals.is_empty() { return none }
  to_beat = standing(spot.curve, viewpoint, outlines)
  var better = rivals.map(rival => (standing(rival.curve, viewpoint, outlines), rival))
  better.retain(((stands, _)) => stands < to_beat)
  if better.is_empty() { return none }
  better.sort_by(((stands, _)) => stands)
  around = outlines.places_around(spot)
  (try better.first_where(
    ((_, rival)) => not gets_clear(around, rival.curve, viewpoint, outlines)
  )).1
}

// The least wins a tie: the smallest inside, then the largest outside, then an open curve.
fn standing(curve: u32, viewpoint: Place, outlines: Outlines) -> (Int, Int) {
  if not outlines.is_closed(curve) { return (2, 0) }
  rank = outlines.rank(curve)
  if outlines.encloses(curve, viewpoint) { (0, rank) } else { (1, -rank) }
}

// Whether any of a curve's places is out of a closed curve's margin, on the viewpoint's side. Then
// it really is on that side, and may paint it.
fn gets_clear(places: [Place], closed: u32, viewpoint: Place, outlines: Outlines) -> Bool {
  side = outlines.encloses(closed, viewpoint)
  places.any(place => {
    not outlines.is_near(closed, place, margin) and outlines.encloses(closed, place) == side
  })
}

// A step this long, in a row or a column, gets across a sliver that's at 45 degrees to it.
const step_back = 3 * margin / 2

// Two closed curves that share a stretch of a cubic have slivers between their segments. A pixel in
// one is seen from a little further back from the larger curve, so that the smaller follows that
// one's outline. This returns the larger's crossing, and the viewpoint.
fn out_of_sliver(x: Int, y: Int, outlines: Outlines) -> (Sighting, Place)? {
  centre = Place.of_pixel(x, y)
  curves = outlines.near(centre, margin).map(spot => spot.curve)
  if curves.size < 2 or curves.all(curve => outlines.is_straight(curve)) { return none }
  largest = try curves.max_by(curve => outlines.rank(curve))
  sighting = try outlines.beside(largest, x, y)
  viewpoint = centre.moved(sighting.direction, -step_back)
  stepped_over = curves.filter(curve => {
    outlines.encloses(curve, viewpoint) != outlines.encloses(curve, centre)
  })

  if stepped_over.is_empty() or stepped_over.has(largest) { return none }

  // The pixel's new colour is from across a curve, so it mustn't spread to a free neighbour.
  if Direction.all.any(way => outlines.is_open_ground(x + way.dx, y + way.dy)) { return none }
  (sighting, viewpoint)
}
