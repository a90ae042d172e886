import ../rules/instructions { Instruction }

// A step's number and sentence, which fill two columns of the row that they're in.
pub view StepLine(line: Instruction) {
  <span class="ordinal">"{line.number}."</span>
  <span class="sentence" class.detour={line.way != :across}>{line.sentence()}</span>
}
