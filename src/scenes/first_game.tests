// The first game that README.md shows a newcomer. If this has to change, so does that.
import server/scenarios
import ../main { on_seed_1 }
import ./helpers/players { send }

const script: List<(Text, List<Text>)> = [
  ("J1 M1", ["You laid pipe from J1 to M1.", "The electrician laid wire from J7 to J4."]),
  ("M1 O1", ["You laid pipe from M1 to O1.", "The electrician laid wire from J4 to J3."]),
  ("M1 M4", ["Sorry, M3 belongs to the electrician."]),
  (
    "try O1 O4",
    ["You would lay pipe from O1 to O4.", "You would join the sink at O4, for 2 points."],
  ),
  (
    "O1 O4",
    [
      "You laid pipe from O1 to O4.",
      "You joined the sink at O4, for 2 points!",
      "The electrician laid wire from J3 to M3.",
      "The electrician joined the outlet at M3, for 2 points!",
    ],
  ),
  ("O4 R4", ["You laid pipe from O4 to R4.", "The electrician laid wire from J5 to I5."]),
  ("R4 R6", ["You laid pipe from R4 to R6.", "The electrician laid wire from I5 to I2."]),
  (
    "R6 S6",
    [
      "You laid pipe from R6 to S6.",
      "You joined the sink at S6, for 3 points!",
      "The electrician laid wire from I2 to F2.",
      "The electrician joined the outlet at F2, for 2 points!",
    ],
  ),
  (
    "pass",
    [
      "You passed.",
      "The electrician passed.",
      "Score: you 5, the electrician 4.",
      "Game over: both players passed.",
      "You win.",
    ],
  ),
]

test "the README's first game goes as it's shown" with scenarios {
  on_seed_1(() => {
    expect send("ann", "solo\n").contains("M5 for 2 (open), O4 for 2 (open), S6 for 3 (open).")
    for (typed, news) in script {
      heard = send("ann", "{typed}\n").lines().map(line => "{line}")
      expect news.all(line => heard.has(line))
    }
  })
}
