// Prints a benchmark's results in columns.

pub data Table { name_width: Size, cell_width: Size }

pub fn Table.print_row(self, name: Str, cells: [Text]) {
  Console.print(name.pad_end(@name_width) + cells.map(cell => cell.pad_start(@cell_width)).join(""))
}
