// Shoots the film on twos, so that each drawing stays for two frames.
part of plan

// The frame of the film whose drawing this frame shows on twos. The pairs start again at each
// footfall, since one on the second frame of a pair would be drawn later than it's listed.
pub fn Plan.on_twos(self, film_frame: Size) -> Int {
  landed = @steps.partition_point(step => step.listed_frame() <= film_frame)
  latest = @steps.get(landed - 1) else return film_frame - film_frame % 2
  footfall = latest.listed_frame()

  // After a hold, the pairs count back from the next footfall. Any odd frame is then in the hold,
  // where it can't be seen.
  beat = if latest.hold() > 0 { @steps[landed].listed_frame() } else { footfall }
  max(film_frame - (film_frame - beat).floor_mod(2), footfall)
}
