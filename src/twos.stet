// Shoots the film on twos, so that each drawing stays for two frames.
part of plan

// The frame of the film whose drawing this frame shows on twos. The pairs start again at each
// footfall, since one on the second frame of a pair would be drawn later than it's listed.
pub fn Plan.on_twos(self, film_frame: Size) -> Int {
  landed = @steps.partition_point(step => step.listed_frame() <= film_frame)
  footfall = @steps.get(landed - 1)?.listed_frame() else 0
  film_frame - (film_frame - footfall) % 2
}
