// What the command line gives to both the restores and the audits.
import io
import time { Timestamp }

pub data Folders { backups: io.Folder, scratch: io.Folder }

// The runtime starts no more threads than this.
pub type WorkerCount = Int where 1 <= it <= 256

pub data Settings { space: Size, worker_count: WorkerCount, target_time: Timestamp? = none }
