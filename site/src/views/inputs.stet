// The two things that the artist brings: a headline and a picture.
import icons { Icon }
import uploads
import ../state/backdrop
import ../state/studio

pub view Inputs() {
  <div class="inputs">
    <input
      aria-label="Headline"
      placeholder="Type a headline"
      autocomplete="off"
      value={studio.line.text}
      on.input={studio.change_line(it => it.text = value, part_of: :typing)}
    />
    <uploads.FileButton
      class="picture-button"
      accept="image/*"
      multiple={false}
      on.files={use_picture(value)}
    >
      <Icon name={icons.image_plus}/><span class="name">"Your picture"</span>
    </uploads.FileButton>
    if backdrop.is_own {
      <button
        class="icon"
        aria-label="Remove your picture"
        data-tip="Remove your picture"
        on.click={backdrop.show(:sample)}
      >
        <Icon name={icons.image_off}/>
      </button>
    }
  </div>
}

pub fn use_picture(files: [File]) { backdrop.show(:chosen(files.first() else return)) }
