// An away terminal is called a Station in the code, since Terminal is the computer's.
import ./crews { Name }

pub data Station { name: Name }
