import system { FakeDisk }

with Fs, Disk, FileInfo, FileControl = FakeDisk.new()

fn answer_of(energy_text: Str, shape: Str?) -> Answer {
  Fs.files["run/energy"] = energy_text.bytes
  if shape is some(text) { Fs.files["run/shape"] = text.bytes }
  read_answer("run")
}

test "an answer is an energy and a shape" {
  expect answer_of(" -1.5\n", "H 0 0 0") is :solved(found, shape)
    and found == -1.5
    and shape == "H 0 0 0".bytes
}

test "an answer of none needs no shape" { expect answer_of("none\n", none) is :no_result }

test "half an answer is no answer" {
  expect answer_of("-1.5", none) fails io.Error { reason: :missing, .. }
  expect answer_of("-1.5", "") is :broke_down(_)
  expect answer_of(each("", "nan", "-1\n-2\n"), "H 0 0 0") is :broke_down(_)
}
