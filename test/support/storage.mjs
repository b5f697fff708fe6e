// Ways for a browser's storage to go wrong. Each of these runs in the page.

// Has the first database take a while to open, as on a busy disk.
export function slowDisk(milliseconds = 1000) {
  const open = IDBFactory.prototype.open
  IDBFactory.prototype.open = function (...parameters) {
    IDBFactory.prototype.open = open
    const request = open.apply(this, parameters)
    request.addEventListener("success", event => {
      event.stopImmediatePropagation()
      setTimeout(() => request.dispatchEvent(new Event("success")), milliseconds)
    }, { once: true })
    return request
  }
}

export function blockStorage() {
  for (const name of ["localStorage", "sessionStorage", "indexedDB"]) {
    Object.defineProperty(window, name, {
      get() { throw new DOMException("Access is denied", "SecurityError") },
    })
  }
}
