// Who may read the files that the program makes.
import system

// Makes every new file private, unless it's given a mode. Saved mail relies on this, since
// `save_by_writer` takes no mode, and the saves that do take one follow no symbolic link.
pub fn make_private_by_default() { system.private_file_modes() }

// The index's files are given the usual mode, 666 less the umask, so that their folder alone
// decides who can read them.
pub const for_index_files = 0o666
