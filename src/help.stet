// How to play, in one screen.
import ./diary { Line }
import ./ink { run }
import ./opinion
import ./village

fn key(stroke: Str, meaning: Str) -> Line {
  [run(stroke.pad_start(6), ink.key), run("  {meaning}")]
}

pub fn lines() -> List<Line> {
  [
    [
      run(
        "You have one year to get {village.goal} well-suited couples married, by talk alone.",
        ink.strong,
      ),
    ],
    [run("Ada, Bram, Cora, Dunn, Elsa, Finn, Gwen and Hugh are single. Two may wed")],
    [run("unless they're kin. They suit if each truly has the virtue the other prizes.")],
    [],
    key("v", "Visit somebody. Digits and arrows walk, and Tab turns to another."),
    key("l", "Listen: first to what they want, then to their secrets, and to news."),
    key("a", "Ask what they think of somebody. A warm word is worth carrying."),
    key("p  s", "Pass on praise or a secret. The virtue they prize counts threefold."),
    key("f", "Fib. If they check and it's denied, all your words count for less."),
    key("Space", "Wait, watch and overhear. r lets time run. Walking takes no time."),
    key("n", "Open your notebook. q quits, and the game saves itself."),
    [],
    [
      run(
        "They court and say yes at +{opinion.smitten}, propose at +{opinion.in_love}, and wed at the next feast."
      ),
    ],
    [run("Only the best and the worst story of each kind count, so vary your praise.")],
    [run("Talk fades, but grudges don't. Friends sweeten a story as they retell it,")],
    [run("and enemies sour it, so mind whom you tell, and whom you believe.")],
  ]
}
