// How topics and standings are shown, wherever they appear.
import icons { Icon }
import ../../share/topics { Topic }
import ../../src/board { ListedThread }

pub view TopicIcon(topic: Topic) {
  match topic {
    :staffing => <Icon name={icons.users}/>
    :displays => <Icon name={icons.shelving_unit}/>
    :slow_stock => <Icon name={icons.package}/>
    :suppliers => <Icon name={icons.truck}/>
    :marketing => <Icon name={icons.megaphone}/>
    :back_office => <Icon name={icons.calculator}/>
  }
}

pub view TopicTile(topic: Topic) {
  <span class="tile tile-{topic.name}"><TopicIcon topic={topic}/></span>
}

pub view StandingBadge(thread: ListedThread) {
  match thread.standing {
    :inside if thread.unread > 0 => <span class="badge unread">"{thread.unread} new"</span>
    :inside => <span class="badge success"><Icon name={icons.check}/>"You're in"</span>
    :left => <span class="badge">"You left"</span>
    :shut_out | :separated => <span class="badge danger"><Icon name={icons.lock}/>"Shut out"</span>
    :outside => <span class="badge">"Not joined"</span>
    :onlooker => {}
  }
}
