// Finds the GPU. A browser may take it away, as after a long sleep, and then have none for a while.
import gpu

// It's none until the browser has answered.
pub var has_gpu: Bool? = none
pub var times_lost = 0

task find_gpu {
  loop {
    @has_gpu = await gpu.start()
    if @has_gpu == true {
      await gpu.lost()
      @has_gpu = none
      @times_lost += 1
    }

    await sleep(2s)
  }
}
