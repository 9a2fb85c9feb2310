"""Has the browser fail to read what's kept."""

# A read has two steps: finding the file, and getting its bytes. `failing` has the steps that fail,
# each with a pattern for the keys.
FAULTS = """{
  const { get } = IDBObjectStore.prototype, { arrayBuffer } = Blob.prototype;
  const keys = new WeakMap();
  window.failures = 0;
  const fails = (step, key) => {
    const pattern = JSON.parse(sessionStorage.failing ?? "{}")[step];
    return pattern && key?.match(pattern) && ++failures;
  };
  IDBObjectStore.prototype.get = function (key) {
    const request = get.call(this, key);
    request.addEventListener("success", () => {
      for (const part of Object.values(request.result ?? {})) {
        if (part instanceof Blob) keys.set(part, key);
      }
    });
    if (fails("file", key)) this.transaction.abort();
    return request;
  };
  window.File = new Proxy(File, { construct(type, args) {
    const file = new type(...args);
    keys.set(file, keys.get(args[0][0]));
    return file;
  } });
  Blob.prototype.arrayBuffer = async function () {
    if (fails("bytes", keys.get(this))) throw new DOMException("", "NotReadableError");
    return arrayBuffer.call(this);
  };
}"""


def fail_reads(tab, **patterns):
    tab.ask(f"sessionStorage.failing = JSON.stringify({patterns}); failures = 0")
