# dragscript

Runs layout scripts, and turns a drag of a shape's edge into an edit of the script's constants.
