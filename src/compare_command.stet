// The compare command, which explains the old module's answer to one request.
import ./comparison { has_met_unexplained }
import ./exit_code
import ./report
import ./slices { Layout }

pub fn print_comparison(layout: Layout, header: Str) -> u8 {
  claim before comparison.compare(sizes, asked) { sizes == layout and asked == header }
  claim comparison.compare called
  claim if succeeds {
    result == if has_met_unexplained() { 3 } else { 0 }
  }

  found = comparison.compare(layout, header)
  for line in report.of_comparison(found) { Console.print(line) }
  if found.verdict() is :unexplained { exit_code.unexplained } else { 0 }
}
