// The heading and the account of the wax, in the window's corner.
import ./status { Status }

pub view Readout(now: Status) {
  <header>
    <h1>"Candle in a Bottle"</h1>
    <p role="status">"Evening {now.dyes.size}"</p>
    <dl>
      <Weight label="Unburned" tenths={now.tally.unburned}/>
      <Weight label="Burned" tenths={now.tally.burned}/>
      <Weight label="Running" tenths={now.tally.running}/>
      <Weight label="Set" tenths={now.tally.set}/>
      <Weight label="All wax" tenths={now.tally.total()}/>
    </dl>
  </header>
}

view Weight(label: Str, tenths: Int) {
  <div><dt>{label}</dt><dd>"{tenths / 10}.{tenths % 10} g"</dd></div>
}
