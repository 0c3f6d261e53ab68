// The heap of scraps on the floor.
import graphics { RenderPass }
import shading { Vec2 }
import ../shop/workshop { Scrap }
import ./flight
import ./glasswork { Faces }
import ./ink { Ink }
import ./layer { Layer }
import ./layout { Placement }

// It has a layer for each scrap, by its number, in the heap's own millimeters.
pub type ScrapHeap { layers: Map<Int, Layer> = Map() }

pub fn ScrapHeap.new() -> ScrapHeap { ScrapHeap {} }

pub fn ScrapHeap.refresh(edit self, scraps: [Scrap]) {
  @layers.retain((number, _) => scraps.any(scrap => scrap.number == number))
  for scrap in scraps {
    if @layers.has(scrap.number) { continue }
    var faces = Faces(), ink = Ink(flight.on_heap(scrap, Placement(Vec2.zero(), 1)))
    faces.add(scrap.shard, ink.placement, flight.heap_light, opacity: 0.75)
    glasswork.add_edges(edit ink, scrap.shard, light: 0.7, thickness: 2)
    @layers[scrap.number] = Layer(faces, ink)
  }
}

// They go by number, since taking a break back can uncover an old scrap, which belongs underneath.
pub fn ScrapHeap.draw(self, edit pass: RenderPass, placement: Placement, pixel_size: F32) {
  for number in @layers.keys().sorted() {
    if @layers.get(number) is some(layer) { layer.draw_at(edit pass, placement, pixel_size) }
  }
}
