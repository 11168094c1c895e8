// The control loop: read the plant, take one step, send the orders, and post the board.
import tasks
import ./board { Board }
import ./controller { Controller }
import ./displays { Posted }
import ./keeper { Keeper }
import ./orders
import ./plant { Plant }
import ./readings { Reading }

const poll_pause = 500ms

// Runs until it's canceled. It waits for nothing but the controller, so it never prints or saves.
pub fn run(plant: Plant, link: Controller) {
  var keeper = Keeper(plant), cleared_until = MonotonicTime.distant_past()
  var last_sent = MonotonicTime.distant_past()
  loop {
    started = Clock.monotonic()
    {
      Posted.post(poll(edit keeper, edit last_sent, plant, link))
      cleared_until = started + controller.lease
    } catch e {
      if tasks.is_canceled() { return }

      // The last good poll's board stands until its clearances lapse.
      now = Clock.monotonic()
      if now >= cleared_until {
        Posted.post(
          if e is controller.Occupied(_) {
            Board.out_of_control(plant, "standing by: {e}", may_have_cleared: false)
          } else {
            // Orders whose call failed may have been accepted all the same.
            Board.out_of_control(plant, "out of contact: {e}", now < last_sent + controller.lease)
          }
        )
      }
    }

    if tasks.sleep(poll_pause) is not :woke { return }
  }
}

fn poll(
  edit keeper: Keeper,
  edit last_sent: MonotonicTime,
  plant: Plant,
  link: Controller,
) -> Board {
  // The keeper is given this poll's reading, and its orders go out with that reading's stamp.
  claim before Keeper.step(_, _, seen, _) {
    last Controller.read returned (read, _) and read == seen
  }

  claim before Controller.send(_, _, sent, stamped) {
    (last Keeper.step returned (_, made) and made == sent)
      and (last Controller.read returned (_, read) and read == stamped)
  }

  (reading, stamp) = link.read(plant)
  (plan, next) = keeper.step(plant, reading, Clock.monotonic())
  last_sent = Clock.monotonic()
  link.send(plant, next, stamp)
  Board.of_step(plant, reading, keeper, plan, next)
}

// Withdraws this keeper's clearances. The air is left moving, since there may be dust in the ducts.
pub fn stand_down(plant: Plant, link: Controller) {
  // The loop's last orders may still be on their way, and get in between the read and the send.
  withdraw_clearances(plant, link) catch _ { withdraw_clearances(plant, link) }
}

fn withdraw_clearances(plant: Plant, link: Controller) {
  claim before Controller.send(_, _, sent, _) { not sent.is_cleared.has(true) }

  (reading, stamp) = link.read(plant) catch controller.Occupied(_) { return }
  all_stopped = Reading { ..reading, is_running: List.filled(plant.machines.size, false) }
  link.send(plant, orders.toward(plant, all_stopped, reading.lineup(), is_in_use: true), stamp)
}
