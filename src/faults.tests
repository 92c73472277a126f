import ./samples

fn faults_of(line: Str, balloons: Str) -> List<Fault> {
  of_line(script.read(line)[0], lettering.read(samples.lettering_file(balloons))[0].balloons)
}

test "a line that's lettered as written has no faults" {
  expect faults_of("A:おはよう、元気？", "A:おは\n よう、/a:元気《げんき》?").is_empty()
}

test "a line with no balloon is lost" { expect faults_of("A:おはよう", "") == [:lost] }

test "only the balloons that are wrong are corrected" {
  expect faults_of("A:おはよう、元気？", "B:おはよう、/A:元気？") == [:wrong_speaker(0)]
  expect faults_of("A:おはよう、元気？", "A:おはよう、/A:元気！") == [:outdated(1, 5, 8)]
  expect faults_of("A:おはよう", "B:おはよ") == [:wrong_speaker(0), :outdated(0, 0, 4)]
}

test "a broken word is no fault, even if another balloon of its line has one" {
  line = "A:The well-known manuscript is late."
  expect faults_of(line, "A:The well-\n known manu-\n script/A:is late.").is_empty()
  expect faults_of(line, "A:The well-\n known manu-\n script/A:is lost.") == [:outdated(1, 23, 30)]
}
