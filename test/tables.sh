# Helpers for the other scripts, which read a table of the report in the file `out`.

# Prints the rows of the table whose title starts with $1, without headings or commas.
rows() {
  sed -n "/^$1/,/^\$/p" out | sed '1,2d; /^$/d; s/,//g'
}

# Prints them without the signs # and % too, so that awk can read each cell as a number.
numbers() {
  rows "$1" | tr -d '#%'
}
