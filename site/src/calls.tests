// Calls and corrections in any order, compared with a plain model of README.md's rules.
import random
import test_tabs { BrowserTab, open_tab, wait }
import ./read_back { actions, alert, call_lines, headlines }
import ./saves { open_round }
import ./sketches { tied_round }
import ./steps { click, enter, visit }

with test_tabs

// A probe's answers, with its readings in whole percents.
data Post { number: Int, first: Int, repeat: Int, building: Text, meters: Int }
data Phoned { time: Text, was_reached: Bool, posts: List<Post> }

fn Post.top(self) -> Int { max(@first, @repeat) }
fn Post.is_urgent(self) -> Bool { @first > 1 and @top() >= 5 and @building != "No building" }

fn Post.words(self) -> Text {
  "{@top()}.0% methane at GP{@number}, {@meters} m from {@building.lower_ascii()}"
}

fn action_for(post: Post, log: [Phoned]) -> Text {
  for call in log.filter(it => it.was_reached) {
    for then in call.posts {
      is_same =
        (then.number, then.building, then.meters) == (post.number, post.building, post.meters)
      if is_same and post.top() <= then.top() { return "Reported {call.time}" }
    }
  }

  "Call due"
}

fn still_due(posts: [Post], log: [Phoned]) -> List<Post> {
  posts.filter(post => post.is_urgent() and action_for(post, log) == "Call due")
}

fn line_for(call: Phoned, urgent: [Post]) -> Text {
  names = call.posts.map(then => {
    is_still = urgent.any(post => post.number == then.number)
    "GP{then.number}{if is_still { "" } else { " (no longer urgent)" }}"
  })

  "{call.time} · {if call.was_reached { "Reached" } else { "No answer" }} · {names.join(", ")}"
}

fn expect_shown(tab: BrowserTab, posts: [Post], log: [Phoned]) {
  urgent = posts.filter(post => post.is_urgent())
  expect alert(tab) == still_due(posts, log).map(post => post.words())
  expect actions(tab) == urgent.map(post => action_for(post, log))
  expect call_lines(tab) == log.map(call => line_for(call, urgent))
  expect headlines(tab)[0].strip_prefix("Urgent: ")
    == urgent.sorted_by(post => -post.top()).first().map(post => post.words())
}

// There are few values to choose from, so that she often changes back.
fn correct(tab: BrowserTab, edit post: Post, topic: Str, pick: Int) {
  visit(tab, post.number)
  click(tab, "Change {topic}")
  match topic {
    "Methane" => {
      post.first = [1, 4, 5, 9][pick]
      enter(tab, topic, "{post.first}")
    }
    "Repeat" => {
      post.repeat = [0, 5, 8, 10][pick]
      enter(tab, topic, "{post.repeat}")
    }
    "Distance" => {
      post.meters = [10, 30][pick % 2]
      enter(tab, topic, "{post.meters}")
    }
    else => {
      post.building = ["A home", "A school", "A workplace", "No building"][pick]
      click(tab, post.building)
    }
  }
}

test "two tabs that call, correct and take back both show what a plain model has" {
  set_time_limit(120s)
  var dice = random.new(each(1, 2, 3, 4))
  tabs = [open_round(tied_round()), open_tab("/")]
  var log = List<Phoned>()
  var posts = [
    Post { number: 1, first: 8, repeat: 8, building: "A home", meters: 30 },
    Post { number: 12, first: 8, repeat: 8, building: "A school", meters: 10 },
  ]
  for minute in 0..30 {
    next_minute = Clock.now() + 1m
    (tab, due) = (tabs[dice.below(2)], still_due(posts, log))
    match dice.below(10) {
      0..=4 if not due.is_empty() => {
        was_reached = dice.below(3) > 0
        click(tab, if was_reached { "I reached them" } else { "No answer" })
        log.push(Phoned { time: "2027-03-01 09:{minute.zero_pad(2)}", was_reached, posts: due })
      }
      5 if not log.is_empty() => {
        click(tab, "Take back last call")
        _ = log.pop()
      }
      else => {
        edit post = posts[dice.below(2)]
        topic_count = if post.first == 1 {
          1
        } else if post.building == "No building" {
          3
        } else {
          4
        }

        topic = ["Methane", "Repeat", "Building", "Distance"][dice.below(topic_count)]
        correct(tab, edit post, topic, dice.below(4))
      }
    }

    for open in tabs { expect_shown(open, posts, log) }
    wait(next_minute - Clock.now())
  }
}
