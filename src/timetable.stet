// When a confirmed foursome has its conversations.
import ../share/conversations { Order }

pub data Timetable { order: Order }
