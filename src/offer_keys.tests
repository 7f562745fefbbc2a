// These tests clear and edit patches by the keys, and look at what their crop is then offered as.
import ./dates { Stay }
import ./driver { Driver, down, erase, escape }
import ./helpers { Few, garden_with, peas, stay }

test "the days before a cut outlast a second cut, a move, an edit and a copy, but not a new length" {
  var driver = Driver(garden_with([]))
  expect driver.press("g2027-04-01\rppeas\r{down.repeat(5)}{erase}10w\r\r").contains("9 Jun 2027")
  _ = driver.press("g2027-04-20\rcg2027-04-10\rc\rl\re{down}{down}{erase}8\r\r")
  expect driver.offer("peas").days == 70 and driver.offer("peas").spacing.label() == "8 × 40 cm"
  _ = driver.press("ylll\r")
  expect driver.patches()[1].stay == stay("2027-04-01", "2027-04-10")
  expect driver.offer("peas").days == 70
  _ = driver.press("e{down.repeat(5)}{erase}2027-05-26\r\r")
  expect driver.offer("peas").days == 56
  _ = driver.press("u")
  expect driver.offer("peas").days == 70
}

test "new dates in the form end a cut only if they change the number of days" {
  var driver = Driver(garden_with([peas()]))
  (last, offered) = each(("10d", 91), ("2027-04-10", 9))
  _ = driver.press("g2027-04-10\rce{down.repeat(4)}{erase}2027-04-02{down}{erase}{last}\r\r")
  expect driver.latest_stay().first.day == 2 and driver.offer("peas").days == offered
}

test "clearing a patch on its last day changes nothing" {
  var driver = Driver(garden_with([peas()]))
  expect driver.press("g2027-06-30\rcu").contains("Nothing to undo.")
}

fn Driver.latest_stay(self) -> Stay { @patches().last()?.stay else panic("nothing is planted") }

// The lengths are few, so that the form is often given the one that the patch already has.
type Tending =
  | clear(Few)
  | enter_length(Few)
  | cancel_length(Few)
  | put_off(Few)
  | copy_to_next_year
  | turn
  | respace
  | reopen

test "an offer has the days from before the first cut, until she enters another length" (
  tendings: List<Tending>,
) {
  set_time_limit(120s)
  lengths = [1, 10, 91]
  var driver = Driver(garden_with([])), before_cut: Int? = none
  _ = driver.press("g2027-02-25\rppeas\r\r\r")  // Next year, these dates have a leap day in them.
  opening: Tending = each(:turn, :clear(1))
  for tending in [opening] + tendings.first_items(12) {
    latest = driver.latest_stay()
    driver.app.go_to(latest.first)
    match tending {
      :clear(n) => {
        driver.app.turn_calendar(:days(lengths[n] - 1))
        _ = driver.press("c")
        if lengths[n] < latest.days() and before_cut is none { before_cut = latest.days() }
      }
      :enter_length(n) => {
        _ = driver.press("e{down.repeat(5)}{erase}{lengths[n]}d\r\r")
        if lengths[n] != latest.days() { before_cut = none }
      }
      :cancel_length(n) => _ = driver.press("e{down.repeat(5)}{erase}{lengths[n]}d\r{escape}")
      :put_off(n) => _ = driver.press("\r{["]", "}", ">"][n]}e\r\r")
      :copy_to_next_year => _ = driver.press("y>\r")
      :turn => _ = driver.press("\ro\r")
      :respace => _ = driver.press("e{down}{down}{erase}8\r\r")
      :reopen => driver = driver.reopened()
    }

    expect driver.app.hand is :empty
    expect driver.offer("peas").days == (before_cut else driver.latest_stay().days())
  }
}
