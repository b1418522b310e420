// Rules 6 and 14 of NOTES.md: every call that fits is made, the most urgent first, and the reasons
// go by the printed sheets.
import server/scenarios
import /src/main { expect_sheets }

// Bori lies beyond Asha. A call at Dara adds 15 minutes between Bori and Cole, and more elsewhere.
const loop_villages = "Asha,200,1,10\nBori,200,1,10\nCole,200,1,10\nDara,1500,2,10\n"
const loop_links = "from,to,light\ndepot,Asha,30\nAsha,Bori,20\nAsha,Cole,20\ndepot,Cole,30\nCole,depot,25\nBori,Dara,20\nDara,Cole,25\n"

test "a village is served if the call fits between two stops as they're printed" with scenarios {
  expected = """
    == Ann: truck L1, light, 1,000 kg ==

    Round 1: load 1,000 kg at 06:00
    Arrive  Leave  Unload  Place
            06:30          depot
    07:00   07:10  200 kg  Asha
    07:30   07:40  200 kg  Bori
    08:00   08:10  400 kg  Dara
    08:35   08:45  200 kg  Cole
    09:10                  depot

    == Unmet needs ==

    Village  Priority  Need kg  Unmet kg  Reason
    Dara            2    1,500     1,100  load: the rounds that have time to call are full

    == Totals ==

    Needed kg      2,100
    Delivered kg   1,000
    Unmet kg       1,100
    Rounds             1
    Truck minutes    190

    """

  expect_sheets(loop_villages, "L1,Ann,light,1000", loop_links, "09:10", expected)
}

test "the reason is daylight if the call is a minute too long" with scenarios {
  expected = """
    == Ann: truck L1, light, 1,000 kg ==

    Round 1: load 600 kg at 06:00
    Arrive  Leave  Unload  Place
            06:30          depot
    07:00   07:10  200 kg  Asha
    07:30   07:40  200 kg  Bori
    08:00                    via Asha
    08:20   08:30  200 kg  Cole
    08:55                  depot

    == Unmet needs ==

    Village  Priority  Need kg  Unmet kg  Reason
    Dara            2    1,500     1,500  daylight: no truck that can get there has the time left

    == Totals ==

    Needed kg      2,100
    Delivered kg     600
    Unmet kg       1,500
    Rounds             1
    Truck minutes    175

    """

  expect_sheets(loop_villages, "L1,Ann,light,1000", loop_links, "09:09", expected)
}

test "the reason is load if the call fits the printed sheet of a full truck" with scenarios {
  expected = """
    == Ann: truck L1, light, 600 kg ==

    Round 1: load 600 kg at 06:00
    Arrive  Leave  Unload  Place
            06:30          depot
    07:00   07:10  200 kg  Asha
    07:30   07:40  200 kg  Bori
    08:00                    via Asha
    08:20   08:30  200 kg  Cole
    08:55                  depot

    == Unmet needs ==

    Village  Priority  Need kg  Unmet kg  Reason
    Dara            2    1,500     1,500  load: the rounds that have time to call are full

    == Totals ==

    Needed kg      2,100
    Delivered kg     600
    Unmet kg       1,500
    Rounds             1
    Truck minutes    175

    """

  expect_sheets(loop_villages, "L1,Ann,light,600", loop_links, "09:10", expected)
}

// The road forks at Asha. The day is long enough for Bori and Cole, or for Dara, but not for both.
const fork_links = "from,to,light\ndepot,Asha,60\nAsha,Bori,20\nBori,Cole,10\nAsha,Dara,25\n"

test "a less urgent village gets none of the load that a more urgent one needs" with scenarios {
  expected = """
    == Ann: truck L1, light, 1,000 kg ==

    Round 1: load 1,000 kg at 06:00
    Arrive  Leave  Unload  Place
            06:30          depot
    07:30   07:40  400 kg  Asha
    08:00                    via Bori
    08:10   08:20  600 kg  Cole
    08:30                    via Bori
    08:50                    via Asha
    09:50                  depot

    == Unmet needs ==

    Village  Priority  Need kg  Unmet kg  Reason
    Cole            2    1,000       400  load: the rounds that have time to call are full
    Dara            2       50        50  daylight: no truck that can get there has the time left
    Bori            3      300       300  load: the rounds that have time to call are full

    == Totals ==

    Needed kg      1,750
    Delivered kg   1,000
    Unmet kg         750
    Rounds             1
    Truck minutes    230

    """

  villages = "Asha,400,1,10\nBori,300,3,10\nCole,1000,2,10\nDara,50,2,10\n"
  expect_sheets(villages, "L1,Ann,light,1000", fork_links, "10:00", expected)
}

test "room and time that the more urgent can't use go to the less urgent" with scenarios {
  expected = """
    == Ann: truck L1, light, 1,000 kg ==

    Round 1: load 1,000 kg at 06:00
    Arrive  Leave  Unload  Place
            06:30          depot
    07:30   07:40  200 kg  Asha
    08:00   08:10  100 kg  Bori
    08:20   08:30  700 kg  Cole
    08:40                    via Bori
    09:00                    via Asha
    10:00                  depot

    == Unmet needs ==

    Village  Priority  Need kg  Unmet kg  Reason
    Dara            2       50        50  daylight: no truck that can get there has the time left
    Bori            3      400       300  load: the rounds that have time to call are full

    == Totals ==

    Needed kg      1,350
    Delivered kg   1,000
    Unmet kg         350
    Rounds             1
    Truck minutes    240

    """

  villages = "Asha,200,1,10\nBori,400,3,10\nCole,700,2,10\nDara,50,2,10\n"
  expect_sheets(villages, "L1,Ann,light,1000", fork_links, "10:00", expected)
}

test "a less urgent village gets none of the time that a more urgent one needs" with scenarios {
  expected = """
    == Ann: truck L1, light, 1,000 kg ==

    Round 1: load 1,000 kg at 06:00
    Arrive  Leave    Unload  Place
            06:30            depot
    06:33                      via Bori
    06:35   06:44  1,000 kg  Cole
    06:46                      via Bori
    06:49                    depot

    Round 2: load 1,000 kg at 06:49
    Arrive  Leave    Unload  Place
            07:19            depot
    07:22                      via Bori
    07:24   07:33  1,000 kg  Cole
    07:35                      via Bori
    07:38                    depot

    Round 3: load 1,000 kg at 07:38
    Arrive  Leave    Unload  Place
            08:08            depot
    08:11                      via Bori
    08:13   08:22  1,000 kg  Cole
    08:24                      via Bori
    08:27                    depot

    == Bo: truck H1, heavy, 1,000 kg ==

    Round 1: load 1,000 kg at 06:00
    Arrive  Leave    Unload  Place
            06:30            depot
    06:34   06:54  1,000 kg  Asha
    06:58                    depot

    Round 2: load 1,000 kg at 06:58
    Arrive  Leave    Unload  Place
            07:28            depot
    07:32   07:52  1,000 kg  Asha
    07:56                    depot

    Round 3: load 1,000 kg at 07:56
    Arrive  Leave    Unload  Place
            08:26            depot
    08:30                      via Asha
    08:34   09:03  1,000 kg  Bori
    09:07                      via Asha
    09:11                    depot

    == Unmet needs ==

    None.

    == Totals ==

    Needed kg      6,000
    Delivered kg   6,000
    Unmet kg           0
    Rounds             6
    Truck minutes    338

    """

  expect_sheets(
    "Asha,2000,1,20\nBori,1000,2,29\nCole,3000,1,9\n",
    "L1,Ann,light,1000\nH1,Bo,heavy,1000\n",
    "from,to,heavy,light\ndepot,Asha,4,closed\ndepot,Bori,closed,3\nBori,Cole,closed,2\nAsha,Bori,4,4\n",
    "09:25",
    expected,
  )
}
