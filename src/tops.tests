import system { FakeDisk }
import unix { FileControl, FileInfo }
import ./trees

with Fs, Disk, FileInfo, FileControl = FakeDisk.new()

fn located(names: [Text], path: Str) -> (Text, Text) {
  for folder in ["a", "ab", "b"] { io.make_folders("./{folder}") }
  tops = trees.open_to_read(names)
  (top, below) = tops.locate(path)
  (top.prefix, below)
}

test located {
  ["a/"], "a/x"                   => ("", "a/x")
  ["a"], ""                       => ("", "")
  ["a", "ab//"], "a/sub/x"        => ("a/", "sub/x")
  ["a", "ab//"], "ab/x"           => ("ab/", "x")
  ["a", "ab//"], "ab"             => ("ab/", "")
  ["a", "a/../b"], "a/../b/x"     => ("a/../b/", "x")
  ["a/../b", "a"], "a/b/x"        => ("a/", "b/x")
  ["/here/a", "./b/."], "./b/./x" => ("./b/./", "x")
}

test own_name {
  "live"            => "live"
  "/projects/live/" => "live"
  "live/../2019//"  => "2019"
  "./.git"          => ".git"
  "..."             => "..."
  "."               => none
  "live/./"         => none
  "live/.."         => none
  "/"               => none
  "//"              => none
}

test label_of {
  "p/2019"      => "p/2019"
  "./p//2020//" => "./p//2020"
  "a/../b/."    => "a/../b/."
  "./"          => "."
  "/"           => "/"
  "//"          => "/"
}
