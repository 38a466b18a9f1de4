// What the server and the page both know about paper slips.
import json { Json }

// What's on a new slip. The server sends it once, and keeps only a hash of the code.
pub data Paper { guest: Text, first: Int, last: Int, code: Text }

pub Paper is Json
