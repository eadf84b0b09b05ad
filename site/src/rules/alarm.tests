import ./clam { Clam }
import ./post { Reading }

// In a trace, "#" is a tick spent shut, "." is one spent open, and "r" is one spent shut at rest.
fn traced(line: Str, rests_at_night: Bool = false) -> Post {
  trace = line.bytes.map(mark => Reading {
    shell: if mark == '.' { :open(50) } else { :shut(:sleepy) },
    is_resting: mark == 'r',
  })

  Post { clam: Clam(:fussy, 72, 500), rota: [rests_at_night, false, false, false], trace }
}

const two_for_three = Dials { quorum: 2, wait: 3 }

fn sounds_for(first: Str, second: Str) -> Bool {
  is_sounding([traced(first), traced(second), traced("....")], two_for_three, Muster {
    shift: :night,
  })
}

test sounds_for {
  ".###", ".###" => true
  "####", ".###" => true
  "####", "..##" => false
  "####", "##.#" => false
  "####", "###." => false
  "####", "...." => false
  "####", "r###" => true
  "####", "rr##" => false
  "####", "##r#" => false
  "####", "###r" => false
  "##", "##"     => false
  "", ""         => false
}

test "a clam counts only outside its rest" {
  posts = [traced("####"), traced("####", rests_at_night: true)]
  expect not is_sounding(posts, two_for_three, Muster { shift: :night })
    and on_duty(posts, Muster { shift: :night }) == 1
  expect is_sounding(posts, two_for_three, Muster { shift: :morning })
    and on_duty(posts, Muster { shift: :morning }) == 2
}
