// The bar along the top, which says whose taps these are and opens others.
import browser
import icons { Icon }
import uploads
import ./dashboard
import ./help { Help }
import ./rules/files/ride_file
import ./source

pub view Masthead() {
  var shows_help = false

  <header>
    <div class="title">
      <span class="mark"><Icon name={icons.bus_front}/></span>
      <hgroup>
        <h1>"Where Riders Got Off"</h1>
        <p>
          "Riders tap on and never tap off. Each exit here is inferred from the card's next boarding."
        </p>
      </hgroup>
    </div>
    <div class="actions">
      <span class="badge source">{source.name}</span>
      <button
        class="ghost"
        data-tip="Make up another day of taps"
        on.click={source.make_up_another()}
      >
        <Icon name={icons.dices}/><span>"New day"</span>
      </button>
      <uploads.FileButton
        class="ghost"
        data-tip="Open a CSV file of taps"
        accept=".csv,text/csv"
        multiple={false}
        on.files={source.open_first(value)}
      >
        <Icon name={icons.folder_open}/><span>"Open taps"</span>
      </uploads.FileButton>
      <button
        class="ghost"
        data-tip="Download every tap with its exit, as CSV"
        on.click={download()}
      >
        <Icon name={icons.download}/><span>"Download"</span>
      </button>
      <button class="ghost" data-tip="How exits are inferred" on.click={@shows_help = true}>
        <Icon name={icons.circle_question_mark}/><span>"How it works"</span>
      </button>
    </div>
  </header>
  if @shows_help { <Help on.close={@shows_help = false}/> }
}

fn download() {
  Files.download(File([ride_file.write_rides(dashboard.day.rides)], "rides.csv"))
}
