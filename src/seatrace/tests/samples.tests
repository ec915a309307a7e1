// The results files that the command's tests run it on. A file for just one test is in that test.

pub const monday: Str = embed "../../../examples/monday.csv"
pub const squad: Str = embed "../../../examples/squad.csv"
pub const squad_report: Str = embed "../../../examples/squad.txt"
pub const week: Str = embed "../../../examples/week.csv"
pub const friday: Str = embed "../../../examples/friday.csv"
pub const friday_report: Str = embed "../../../examples/friday.txt"

pub const header = "session,race,distance,boat,time,crew"

// The rows of a session in which the winner beats the loser by this many tenths.
// A negative number makes it a loss, with the same rowers starting in the same boats.
pub fn win(session: Str, winner: Str, loser: Str, tenths: Int) -> Text {
  time = 2200 + 2 * tenths
  """

    {session},1,1000,Blue,3:40.0,{winner} / Bea
    {session},1,1000,Red,{time / 10}.{time % 10},{loser} / Dee
    {session},2,1000,Blue,3:41.0,{loser} / Bea
    {session},2,1000,Red,3:41.0,{winner} / Dee
    """
}

// Cat beats Ann by 2.
pub const plain = """
  session,race,distance,boat,time,crew
  Mon,1,1000,Blue,3:58,Ann / Bea
  Mon,1,1000,Red,4:01,Cat / Dee
  Mon,2,1000,Blue,3:52,Cat / Bea
  Mon,2,1000,Red,3:59,Ann / Dee
  """

// Ann beats Cat by 1, and Kit is Blue's cox.
pub const coxed = """
  session,race,distance,boat,time,crew
  Mon,1,1000,Blue,3:40,Ann / Bea / Kit
  Mon,1,1000,Red,3:42,Cat / Dee
  Mon,2,1000,Blue,3:41,Cat / Bea / Kit
  Mon,2,1000,Red,3:41,Ann / Dee
  """

// Two loops that disagree, and share no comparison.
pub const two_disputes: Text = header
  + win("Mon", "Ann", "Cat", 10)
  + win("Tue", "Ann", "Cat", -20)
  + win("Wed", "Ann", "Eve", 10)
  + win("Thu", "Ann", "Eve", -10)

// Bea is typed once as Bee, so Tuesday's races don't count.
pub const misspelled: Text = header
  + win("Mon", "Ann", "Cat", 6)
  + win("Tue", "Ann", "Cat", -30).replace("Ann / Bea", "Ann / Bee")

// If » were a session, Monday's second race would be paired with Tuesday's.
pub const dittoed = """
  session,race,distance,boat,time,crew
  Mon,1,1000,Blue,3:40,Ann / Bea
  Mon,1,1000,Red,3:42,Cat / Dee
  »,2,1000,Blue,3:40,Ann / Dee
  »,2,1000,Red,3:42,Cat / Bea
  Tue,3,1000,Blue,3:40,Eve / Dee
  Tue,3,1000,Red,3:42,Ann / Bea
  »,4,1000,Blue,3:46,Cat / Dee
  »,4,1000,Red,3:42,Ann / Bea
  """
