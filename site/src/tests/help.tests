// Tests of what "How to play" says.
import test_tabs { css, open_tab }
import ./helpers/caves { bracken }

with test_tabs

test "the help explains the list of meadows" {
  tab = open_tab("/?seed=7")
  tab.click("How to play")
  for words in ["Meadows button lists all five", "You keep your points", "The game asks first"] {
    expect tab.has_text(css("dialog"), words)
  }
}

test "the help explains junctions, the log and pins, and lists the key" {
  tab = open_tab(bracken)
  for name in ["How to play", "Keys"] { tab.click(name) }
  for words in [
    "two channels that feed one spring may join",
    "The notebook logs each stretch of water within three cells",
    "A pin earns 100 points if its spring's channels join, and 50 more within three cells",
    "Any other pin costs 100.",
    "Pin a junction",
  ] {
    expect tab.has_text(css("dialog"), words)
  }
}
