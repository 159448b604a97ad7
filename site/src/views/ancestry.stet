// The ending's three views of the customs, which all follow the one that's chosen.
import ../century { Dig }
import ../reckoning
import ./custom_story { CustomStory }
import ./drawing { Drawing }
import ./family_tree { FamilyTree }

pub view Ancestry(dig: Dig) {
  var selected = reckoning.most_notable(dig.lore.customs)

  <div class="ancestry">
    <Drawing dig={dig} selected={@selected} on.select={@selected = value}/>
    <div class="stories">
      if @selected is some(id) { <CustomStory dig={dig} custom={dig.lore.customs[id]}/> }
      <FamilyTree customs={dig.lore.customs} selected={@selected} on.select={@selected = value}/>
    </div>
  </div>
}
