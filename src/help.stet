// How to play, in one screen.
import ./diary { Line }
import ./ink { run }
import ./opinion
import ./village

fn key(stroke: Str, meaning: Str) -> Line {
  [run(stroke.pad_start(6), ink.key), run("  {meaning}")]
}

pub fn lines() -> List<Line> {
  [
    [
      run(
        "You have one year to get {village.goal} well-suited couples married, by talk alone.",
        ink.strong,
      ),
    ],
    [run("Ada to Hugh are single. Two who aren't kin may wed, and suit if each truly")],
    [
      run(
        "has the virtue the other prizes. They court and say yes at +{opinion.smitten}, propose at"
      ),
    ],
    [
      run(
        "+{opinion.in_love}, and wed at a feast. Only the best and worst story of each kind count."
      ),
    ],
    [run("Talk fades, but grudges don't. Friends sweeten a story, and enemies sour it.")],
    key("v", "Visit. Digits and arrows walk, at no cost in time, and Tab turns."),
    key("l", "Listen: first to what they want, then to their secrets, and to news."),
    key("a", "Ask what they think of somebody, and any doubts. Carry a warm word."),
    key("p  s", "Pass on praise or a secret. The virtue they prize counts threefold."),
    key("f", "Fib. If they check and it's denied, all your words count for less."),
    key("w", "Who told you that? Follow a story they have back, a step at a time."),
    key("d", "Have it out: they put hearsay to its subject, who must be here too."),
    key("Space", "Wait, watch and overhear. r lets time run. n opens your notebook."),
    [run("Talk takes a watch. w and d need somebody who trusts you, or is only wary.")],
    [run("An elder, the meddler, slanders couples behind your back. Hearsay against")],
    [run("the prized virtue is a doubt, which turns a yes into \"not yet\": the suitor")],
    [run("waits three days, or the wedding a feast. Clear it with d, or trace it with")],
    [run("w to unmask the meddler. Those who see that never believe them again, and")],
    [run("hearers don't for nine days. --new --gentle has no meddler and no \"not yet\".")],
  ]
}
