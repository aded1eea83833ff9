test "each kind of line and operand is assembled" {
  source = """
    data 1, -2  ; two words
    handler boot
      set r1, 0xff
    again:
      add r2, r1, r15
      load r3, r2 + 8
      store r3, r2-8
      bne r1, r0, again
      call r14, reply
      send r1, reply
      urgent r1, boot, r7

    handler reply
      cycle r9
      ret r14
    """

  assembled = Program.decode(assemble(source))
  expect assembled.entries == [0, 8]
  expect assembled.initial_data == [1, 0, 0, 0, 254, 255, 255, 255]
  expect assembled.code == [
    Instruction { operation: :set, a: 1, number: 255 },
    Instruction { operation: :add, a: 2, b: 1, c: 15 },
    Instruction { operation: :load_word, a: 3, c: 2, number: 8 },
    Instruction { operation: :store_word, a: 3, c: 2, number: 0xffff_fff8 },
    Instruction { operation: :if_unequal, a: 1, number: 1 },
    Instruction { operation: :call, a: 14, number: 8 },
    Instruction { operation: :send, a: 1, number: 1 },
    Instruction { operation: :send_urgent, a: 1, c: 7 },
    Instruction { operation: :read_cycle, a: 9 },
    Instruction { operation: :return_to, a: 14 },
  ]
}

test parse_number {
  "4294967295"  => 0xffff_ffff
  "4294967296"  => none
  "-2147483648" => 0x8000_0000
  "-2147483649" => none
  "-0x10"       => 0xffff_fff0
  "0x"          => none
  "--1"         => none
  ""            => none
}

fn complaint(source: Str) -> Text {
  _ = assemble(source) catch problem { return "{problem}" }
  "none"
}

test complaint {
  ""                            => "a program needs from 1 to 65536 handlers"
  "end"                         => "a program needs from 1 to 65536 handlers"
  "end\nhandler a"              => "line 2: handler 'a' has no instruction after it"
  "handler a"                   => "line 1: handler 'a' has no instruction after it"
  "handler a\nend\nhandler b"   => "line 3: handler 'b' has no instruction after it"
  "handler a\nend\nunused:"     => "none"
  "handler a\njump 0"           => "line 2: '0' isn't defined"
  "handler a\nsend r0, 0\nend"  => "line 2: '0' isn't defined"
  "handler"                     => "line 1: a handler needs one name"
  "handler a b"                 => "line 1: a name has to be one word"
  "handler a\na:"               => "line 2: 'a' is already defined"
  "handler a\nb: end"           => "line 2: a label needs its own line"
  "handler a\nhalt"             => "line 2: 'halt' isn't an instruction"
  "handler a\nadd r1, r2"       => "line 2: add takes 3 operands"
  "handler a\nend r1"           => "line 2: end takes 0 operands"
  "handler a\nret r16"          => "line 2: 'r16' isn't a register"
  "handler a\nset r1, r2 + x"   => "line 2: 'x' isn't a 32-bit number"
  "handler a\njump b"           => "line 2: 'b' isn't defined"
  "handler a\nb:\nsend r1, b"   => "line 3: 'b' isn't a handler"
  "handler a\n\nset r0, 1\nend" => "line 3: this instruction writes r0, which is always 0"
  "handler a\nset r1, 1"        => "line 2: this instruction comes last, but isn't end, jump or ret"
}

test "of several handlers with no instruction after them, the first is named" {
  expect complaint("handler a\nend\n; note\nhandler b\ndata 1\nhandler c")
    == "line 4: handler 'b' has no instruction after it"
}

test "two handlers may begin at one instruction" {
  expect Program.decode(assemble("handler a\nhandler b\nend")).entries == [0, 0]
}

test "a name may look like a number" {
  expect Program.decode(assemble("handler a\nend\n0:\njump 0")).code[1]
    == Instruction { operation: :jump, number: 1 }
}

const sample_lines: [Str] = [
  "handler a", "handler b", "handler c", "here:", "data 1", "; note", "", "end", "set r1, 1",
  "set r0, 1", "jump here", "jump c", "send r1, b", "halt",
]

test "text that has a handler is only ever refused with a line that says something" (
  picks: List<u8>,
) {
  lines = picks.first_items(6).map(pick => sample_lines[pick % sample_lines.size])
  _ = assemble(lines.join("\n")) catch problem {
    if problem.line is some(line) {
      expect 1 <= line <= lines.size and lines[line - 1] is not ("" | "; note")
    } else {
      expect not lines.any(line => line.starts_with("handler"))
    }

    return
  }
}
