// Do Not Touch the Valve. README.md says where to find each part.
import ./views/title { Title }

view Page() {
  <div class="page light"><Title/></div>
}
