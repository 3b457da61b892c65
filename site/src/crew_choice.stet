// Choosing whom an officer acts for.
import ../../src/records { Named }

// `chosen` is someone's id, or is empty for the option that's labeled `blank`.
pub view CrewChoice(label: Str, blank: Str, others: [Named], edit chosen: Text, ...select) {
  <div>
    <label>
      {label}
      <select value={edit @chosen} ...>
        <option value="">{blank}</option>
        for person in others { <option value={person.id}>{person.name}</option> }

        // Otherwise their news would be saved as the officer's own.
        if @chosen != "" and not others.any(person => person.id == @chosen) {
          <option value={@chosen}>"Someone who has left the crew"</option>
        }
      </select>
    </label>
  </div>
}
