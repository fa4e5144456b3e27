// The longer things that the server says.

pub const banner = """
    ▟▀▀▙
    ▜▄▄▛~-._.-~( )   WHAT THE STAR HAS LEFT

  What's your name?
  """

pub const help = """
    WHO          see who is at the table
    HELP, QUIT
  """
