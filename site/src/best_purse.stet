// The most that a season has earned in this browser.
import storage
import ./keeping

live slot = storage.slot("best purse", 0, shows_notice: false)

pub live crowns = @slot.value

pub fn count(purse: Int) { @slot.change(best => best = max(best, purse)) }

task catch_up_on_return {
  loop {
    await keeping.wait_for_return()
    @slot.read_again()
  }
}
