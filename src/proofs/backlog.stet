// Why a lane that's in the backlog is right once it's redone.
part of backlog
